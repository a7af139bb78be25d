// The expected figures were worked out apart from this program, in exact fractions.
import test_tabs { BrowserTab, css, open_tab }
import ../driving { figures_of, fill_in, rows_in, take_out }
import ../rules/example { example_pool }

with test_tabs

fn totals(tab: BrowserTab) -> List<Text> { tab.texts(css(".stats dd")) }

test "each ship's payout is shown under her owner's total, and nothing is left over" {
  tab = open_tab("/payouts")
  expect figures_of(tab, "Aegean Titan") == "19 of 31 | 84.38 | 1,603.22 | $337,800.79"
  expect figures_of(tab, "Arctic Tern") == "31 of 31 | 140.80 | 4,364.80 | $919,669.71"
  expect figures_of(tab, "Sooty Tern") == "27 of 31 | 140.80 | 3,801.60 | $801,002.65"
  expect tab.texts(css("tr:has(.subtotal)")) == [
    "Halvorsen Tank 2 $1,720,672.36",
    "Kallis Maritime 2 $819,778.26",
    "Lim Brothers 2 $941,447.81",
    "Okafor Lines 2 $1,380,419.02",
  ]

  expect totals(tab) == [
    "$4,862,317.45", "Dec 1, 2026 to Dec 31, 2026",
    "$4,862,317.45", "$0.00 left over",
    "23,076.81", "Hard winter, fuel at $620",
  ]
}

test "a new period has its own days, and a loss is shared too" {
  tab = open_tab("/payouts")
  tab.click("Enter earnings")
  fill_in(tab, [("The pool’s net earnings", "-1,000.01"), ("First day", "2027-02-01")])
  tab.click("Save")
  expect tab.has_text(
    css("dialog"),
    "A period ends on or after its first day, and lasts a year at most.",
  )
  tab.type("Last day", "2027-02-28")
  tab.click("Save")
  expect figures_of(tab, "Aegean Titan") == "28 of 28 | 84.38 | 2,362.64 | -$125.00"
  expect totals(tab)[2..4] == ["-$1,000.01", "$0.00 left over"]
}

test "a losing period headlines what was billed, and days in place of point-days" {
  tab = open_tab("/payouts")
  expect tab.texts(css(".stats dt")) == ["Pool earnings", "Paid out", "Point-days"]
  tab.click("Enter earnings")
  tab.type("The pool’s net earnings", "-0.01")
  tab.click("Save")
  expect tab.texts(css(".stats dt")) == ["Pool earnings", "Billed", "Days in service"]
  expect totals(tab)[4] == "229"
}

test "owners' names line up with their ships'" {
  tab = open_tab("/payouts")
  tab.resize(each(390, 1280), 2400)

  // A ship's name follows her dot, after a gap of 0.45 to its 0.7.
  dot = tab.bounding_boxes(css(".ledger .swatch"))[0]
  owners = tab.bounding_boxes(css("tr:has(.subtotal) button > svg + span"))
  expect owners.size == 4
  for owner in owners {
    expect (owner.x - dot.x - dot.width * 1.15 / 0.7).abs() < 1.0
  }
}

test "the download has the same payouts" {
  tab = open_tab("/payouts")
  tab.click("Download CSV")
  file = tab.downloads()[0]
  expect file.name == "payouts-2026-12-01-to-2026-12-31.csv"
  expect file.text().contains("Kallis Maritime,Aegean Titan,84.38,19,337800.79")
}

test "a ship that's out for the whole period gets nothing, and the others get it all" {
  tab = open_tab("/payouts")
  take_out(tab, "Niger Star", "2026-11-20", "2027-01-05")
  expect figures_of(tab, "Niger Star") == "0 of 31 | 149.53 | 0.00 | $0.00"
  expect figures_of(tab, "Arctic Tern") == "31 of 31 | 140.80 | 4,364.80 | $1,150,838.13"
  expect totals(tab)[3] == "$0.00 left over"
  expect rows_in(tab, ".spells")[3] == "Niger Star | Repairs | Nov 20, 2026 | Jan 5, 2027 | 31"
  bar = tab.bounding_box(css(".timeline:has([aria-label*=Niger])"))
  gap = tab.bounding_box("Niger Star: Repairs")
  expect (gap.x - bar.x).abs() < 1.0 and (gap.width - bar.width).abs() < 1.0
}

test "spells that overlap cost each day once, and one that runs backward is refused" {
  tab = open_tab("/payouts")
  take_out(tab, "Aegean Titan", "2026-12-20", "2026-12-15")
  expect tab.has_text(css("dialog"), "The last day can't be before the first.")
  fill_in(tab, [("First day out", "2026-12-15"), ("Last day out", "2026-12-20")])
  tab.click("Save")
  expect figures_of(tab, "Aegean Titan").starts_with("17 of 31 |")
}

test "a spell is drawn over its own days, and opens from there" {
  tab = open_tab("/payouts")
  bar = tab.bounding_box(css(".timeline:has([aria-label*=Titan])"))
  gap = tab.bounding_box("Aegean Titan: Dry dock")
  expect ((gap.x - bar.x) / bar.width * 31.0).round() == 6.0
  expect (gap.width / bar.width * 31.0).round() == 12.0

  tab.click("Aegean Titan: Dry dock")
  expect tab.value("Last day out") == "2026-12-18"
  tab.click("Remove")
  expect figures_of(tab, "Aegean Titan").starts_with("31 of 31 |")
}

test "removing a spell or a ship leaves all other days out of service unpaid" {
  tab = open_tab("/payouts")
  take_out(tab, "Sooty Tern", "2026-12-01", "2026-12-02")
  tab.click("Edit Engine repairs of Sooty Tern")
  tab.click("Remove")
  tab.click("Fleet")
  tab.click("Edit Aegean Titan")
  tab.click("Remove")
  tab.click("Payouts")
  expect figures_of(tab, "Sooty Tern").starts_with("29 of 31 |")
  expect figures_of(tab, "Coral Orchid").starts_with("28 of 31 |")
  expect rows_in(tab, ".spells").size == 2
}

test "when every ship is laid up, the page says that the money is held" {
  tab = open_tab("/payouts")
  tab.click("Enter earnings")
  tab.type("Last day", "2026-12-01")
  tab.click("Save")
  for ship in example_pool().ships.values() {
    tab.click("Take {ship.name} out of service")
    tab.click("Save")
  }

  expect tab.has_text(css(".alert"), "nobody can be paid. The pool holds on to $4,862,317.45.")
  expect totals(tab)[2..4] == ["$0.00", "$4,862,317.45 left over"]
}

test "the statement says which weights it was worked out with" {
  tab = open_tab("/")
  tab.click("Long-haul boom")
  tab.click("Payouts")
  expect totals(tab)[5] == "Long-haul boom, fuel at $620"
  tab.click(css("nav a", text: "Points"))
  tab.type("Weight of Gulf diesel", "1")
  tab.click("Payouts")
  expect totals(tab)[5] == "Unsaved weights, fuel at $620"
}
