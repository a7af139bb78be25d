// What History shows of a closed period, and that no later change reaches it.
import csv
import test_tabs { BrowserTab, css, open_blank_tab, open_tab, role }
import ../driving {
  adjustments_due, close_period, closed_periods, enter_earnings, fill_in, fill_in_ship, go_to,
  lift_ban, open_statement, remove_ship, rows_in, set_fuel_price,
}

with test_tabs

const december = "Dec 1, 2026 to Dec 31, 2026"

// Returns all that December's statement shows, and its CSV.
fn statement_and_file(tab: BrowserTab) -> (List<Text>, Text) {
  open_statement(tab, december)
  tab.click("Download CSV")
  (tab.texts(css("main")), tab.downloads().last()?.text() else panic("there's a download"))
}

test "History has a closed period, with its statement, its CSV and its year's totals" {
  tab = open_tab("/payouts")
  close_period(tab)
  go_to(tab, "History")
  owners: List<Text> = [
    "Halvorsen Tank | $1,720,672.36 | $0.00 | $1,720,672.36",
    "Kallis Maritime | $819,778.26 | $0.00 | $819,778.26",
    "Lim Brothers | $941,447.81 | $0.00 | $941,447.81",
    "Okafor Lines | $1,380,419.02 | $0.00 | $1,380,419.02",
  ]

  expect rows_in(tab, ".periods") == ["{december} | Hard winter | $620 | $4,862,317.45"]
  expect tab.texts(css(".year h2")) == ["2026"] and rows_in(tab, ".year") == owners

  (_, file) = statement_and_file(tab)
  expect tab.downloads()[0].name == "payouts-2026-12-01-to-2026-12-31.csv"
  expect csv.rows(file, ',')[1..].map(row => row[7]) == List<Text>.filled(8, "Points and days")
  expect file.contains("Kallis Maritime,Aegean Titan,84.38,19,337800.79")
  expect rows_in(tab, ".statement")[1]
    == "Aegean Titan | Kallis Maritime | 19 of 31 | 84.38 | $337,800.79"
  expect rows_in(tab, ".dues") == owners and tab.has_text(css(".terms"), "$620 a tonne")
}

test "no later change to the pool reaches a closed statement" {
  set_time_limit(120s)
  tab = open_tab("/payouts")
  close_period(tab)
  before = statement_and_file(tab)

  go_to(tab, "Points")
  tab.click("Long-haul boom")
  set_fuel_price(tab, "738")
  go_to(tab, "Compare")
  tab.click("Remove Hard winter")
  go_to(tab, "Voyages")
  tab.click(role(:tab, "Gulf diesel"))
  tab.click("Edit this voyage")
  tab.click("Remove")
  go_to(tab, "Fleet")
  tab.click("Edit Coral Orchid")
  lift_ban(tab, "New York")
  tab.click("Save")
  tab.click("Edit Little Egret")
  tab.type("Name", "Great Egret")
  tab.click("Save")
  remove_ship(tab, "Aegean Titan")
  tab.click("Add a ship")
  fill_in_ship(tab, "Kittiwake", "Lim Brothers")
  tab.click("Save")
  go_to(tab, "Payouts")
  tab.click("Take Kittiwake out of service")
  fill_in(tab, [("First day out", "2026-12-05"), ("Last day out", "2026-12-05")])
  tab.click("Save")
  expect rows_in(tab, ".spells").any(row => row.starts_with("Kittiwake | Repairs | Dec 5, 2026"))

  tab.reload()
  expect statement_and_file(tab) == before and adjustments_due(tab) == []
}

test "the newest period is first, and a loss says how it was shared" {
  tab = open_tab("/payouts")
  close_period(tab)
  enter_earnings(tab, "-248")
  close_period(tab)
  expect closed_periods(tab) == ["Jan 1, 2027 to Jan 31, 2027", december]
  expect tab.texts(css(".year h2")) == ["2027", "2026"]
  tab.click("Jan 1, 2027 to Jan 31, 2027")
  expect tab.is_visible("This loss was billed by days in service alone.")

  tab.click("Undo")
  tab.click("Back to the history")
  expect closed_periods(tab) == [december]
}

test "on a phone, each owner's total is on one line" {
  tab = open_blank_tab()
  tab.set_language(each("en-US", "en-GB"))
  tab.resize(360, 800)
  tab.visit("/payouts")
  close_period(tab)
  for address in ["/history", "/history/2026-12-01"] {
    tab.visit(address)
    expect tab.texts(css(":is(.year, .dues) strong"))[0].ends_with("$1,720,672.36")
    for total in tab.bounding_boxes(css(":is(.year, .dues) strong")) { expect total.height < 25.0 }
  }
}
