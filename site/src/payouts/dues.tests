// What's due to each owner, and how a spell in a closed period changes that.
import test_tabs { BrowserTab, css, open_tab }
import ../driving { adjustments_due, close_period, fill_in, owners_due, remove_ship, rows_in }

with test_tabs

test "with no history, each owner is due just their share" {
  tab = open_tab("/payouts")
  expect rows_in(tab, ".dues") == [
    "Halvorsen Tank | $1,720,672.36 | $0.00 | $1,720,672.36",
    "Kallis Maritime | $819,778.26 | $0.00 | $819,778.26",
    "Lim Brothers | $941,447.81 | $0.00 | $941,447.81",
    "Okafor Lines | $1,380,419.02 | $0.00 | $1,380,419.02",
  ]

  expect tab.is_visible("No adjustment is due.")
}

test "a spell in a closed period moves money between its ships, and outlasts its ship" {
  set_time_limit(120s)
  tab = open_tab("/payouts")
  close_period(tab)
  tab.click("Take Niger Star out of service")
  fill_in(tab, [("First day out", "2026-12-29"), ("Last day out", "2027-01-02")])
  expect tab.has_text(css("dialog"), "This touches a closed period, Dec 1, 2026 to Dec 31, 2026.")
  tab.click("Save")
  expect tab.has_text(css(".ledger tr", showing: "Niger Star"), "29 of 31")
  due = adjustments_due(tab)
  expect due.size == 8
    and due[6]
      == "Niger Star | Okafor Lines | Dec 1, 2026 to Dec 31, 2026 | 149.53 | 28 of 31 | -$77,030.05"
  owners: List<Text> = [
    "Halvorsen Tank $34,111.24",
    "Kallis Maritime $16,251.58",
    "Lim Brothers $18,663.60",
    "Okafor Lines -$69,026.42",
  ]
  expect owners_due(tab, figure: :adjustments) == owners and owners_due(tab) == owners

  remove_ship(tab, "Niger Star")
  expect adjustments_due(tab) == due and owners_due(tab, figure: :adjustments) == owners
  tab.click("Undo")
  tab.click("Edit Repairs of Niger Star")
  tab.click("Remove")
  expect adjustments_due(tab) == [] and tab.is_visible("No adjustment is due.")

  tab.click("Edit Dry dock of Aegean Titan")
  tab.click("Remove")
  expect adjustments_due(tab)[1]
    == "Aegean Titan | Kallis Maritime | Dec 1, 2026 to Dec 31, 2026 | 84.38 | 31 of 31 | $190,181.17"
}

fn notice(tab: BrowserTab) -> Text { tab.texts(css("dialog .alert")).join("").cut('.').0 }

test "a spell's form says when its dates, as typed or as saved, touch a closed period" {
  set_time_limit(120s)
  tab = open_tab("/payouts")
  for _ in 0..2 { close_period(tab) }
  tab.click("Add days out of service")
  december = "This touches a closed period, Dec 1, 2026 to Dec 31, 2026"
  for (first, last, said) in [
    ("2027-02-01", "2027-02-01", ""),
    ("2027-01-31", "2027-02-01", "This touches a closed period, Jan 1, 2027 to Jan 31, 2027"),
    ("2026-11-01", "2026-11-30", ""),
    ("2026-11-01", "2026-12-01", december),
    ("2026-11-01", "2027-03-01", "This touches 2 closed periods"),
  ] {
    fill_in(tab, [("First day out", first), ("Last day out", last)])
    expect notice(tab) == said
  }

  tab.click("Cancel")
  tab.click("Edit Dry dock of Aegean Titan")
  fill_in(tab, [("First day out", "2027-02-01"), ("Last day out", "2027-02-02")])
  expect notice(tab) == december
}
