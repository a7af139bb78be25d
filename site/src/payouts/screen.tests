// The expected figures were worked out apart from this program, in exact fractions.
import test_tabs { BrowserTab, css, open_tab }
import ../driving { fill_in }

with test_tabs

// Returns the last four cells of a ship's row.
fn figures_of(tab: BrowserTab, ship: Str) -> Text {
  cells = tab.texts(css(".ledger :is(td, th)"))
  at = cells.find_where(cell => cell == ship) else panic("the ship has a row")
  cells[at + 1..at + 5].join(" | ")
}

fn totals(tab: BrowserTab) -> List<Text> { tab.texts(css(".stats dd")) }

test "each ship's payout is shown under her owner's total, and nothing is left over" {
  tab = open_tab("/payouts")
  expect figures_of(tab, "Aegean Titan") == "19 of 31 | 84.38 | 1,603.22 | $337,800.79"
  expect figures_of(tab, "Arctic Tern") == "31 of 31 | 140.80 | 4,364.80 | $919,669.71"
  expect figures_of(tab, "Sooty Tern") == "27 of 31 | 140.80 | 3,801.60 | $801,002.65"
  expect tab.texts(css(".subtotal")).sorted()
    == ["$1,380,419.02", "$1,720,672.36", "$819,778.26", "$941,447.81"]
  expect totals(tab) == [
    "$4,862,317.45", "Dec 1, 2026 to Dec 31, 2026",
    "$4,862,317.45", "$0.00 left over",
    "23,076.81", "Hard winter, fuel at $620",
  ]
}

test "a new period has its own days, and a loss is shared too" {
  tab = open_tab("/payouts")
  tab.click("Enter earnings")
  fill_in(tab, [("The pool’s net earnings", "-1,000.01"), ("First day", "2027-02-01")])
  tab.click("Save")
  expect tab.has_text(
    css("dialog"),
    "A period ends on or after its first day, and lasts a year at most.",
  )
  tab.type("Last day", "2027-02-28")
  tab.click("Save")
  expect figures_of(tab, "Aegean Titan") == "28 of 28 | 84.38 | 2,362.64 | -$105.48"
  expect totals(tab)[2..4] == ["-$1,000.01", "$0.00 left over"]
}

test "the download has the same payouts" {
  tab = open_tab("/payouts")
  tab.click("Download CSV")
  file = tab.downloads()[0]
  expect file.name == "payouts-2026-12-01-to-2026-12-31.csv"
  expect file.text().contains("Kallis Maritime,Aegean Titan,84.38,19,337800.79")
}
