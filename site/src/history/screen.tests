// What History shows of a closed period, and that no later change reaches it.
import csv
import test_tabs { BrowserTab, css, open_blank_tab, open_tab, role }
import ../driving {
  adjustments_due, close_period, closed_periods, enter_earnings, fill_in, fill_in_ship, go_to,
  lift_ban, open_statement, remove_ship, rows_in, set_fuel_price,
}

with test_tabs

const december = "Dec 1, 2026 to Dec 31, 2026"

// Returns all that December's statement shows, and its CSV.
fn statement_and_file(tab: BrowserTab) -> (List<Text>, Text) {
  open_statement(tab, december)
  tab.click("Download CSV")
  (tab.texts(css("main")), tab.downloads().last()?.text() else panic("there's a download"))
}

test "History has a closed period, with its statement, its CSV and its year's totals" {
  tab = open_tab("/payouts")
  close_period(tab)
  go_to(tab, "History")
  owners: List<Text> = [
    "Halvorsen Tank | $1,720,672.36 | $0.00 | $1,720,672.36",
    "Kallis Maritime | $819,778.26 | $0.00 | $819,778.26",
    "Lim Brothers | $941,447.81 | $0.00 | $941,447.81",
    "Okafor Lines | $1,380,419.02 | $0.00 | $1,380,419.02",
  ]

  expect rows_in(tab, ".periods") == ["{december} | Hard winter | $620 | $4,862,317.45"]
  expect tab.texts(css(".year h2")) == ["2026"] and rows_in(tab, ".year") == owners

  (_, file) = statement_and_file(tab)
  expect tab.downloads()[0].name == "payouts-2026-12-01-to-2026-12-31.csv"
  expect csv.rows(file, ',')[1..].map(row => row[7]) == List<Text>.filled(8, "Points and days")
  expect file.contains("Kallis Maritime,Aegean Titan,84.38,19,337800.79")
  expect rows_in(tab, ".statement")[1]
    == "Aegean Titan | Kallis Maritime | 19 of 31 | 84.38 | $337,800.79"
  expect rows_in(tab, ".dues") == owners and tab.has_text(css(".terms"), "$620 a tonne")
}

test "no later change to the pool reaches a closed statement" {
  set_time_limit(120s)
  tab = open_tab("/payouts")
  close_period(tab)
  before = statement_and_file(tab)

  go_to(tab, "Points")
  tab.click("Long-haul boom")
  set_fuel_price(tab, "738")
  go_to(tab, "Compare")
  tab.click("Remove Hard winter")
  go_to(tab, "Voyages")
  tab.click(role(:tab, "Gulf diesel"))
  tab.click("Edit this voyage")
  tab.click("Remove")
  go_to(tab, "Fleet")
  tab.click("Edit Coral Orchid")
  lift_ban(tab, "New York")
  tab.click("Save")
  tab.click("Edit Little Egret")
  tab.type("Name", "Great Egret")
  tab.click("Save")
  remove_ship(tab, "Aegean Titan")
  tab.click("Add a ship")
  fill_in_ship(tab, "Kittiwake", "Lim Brothers")
  tab.click("Save")
  go_to(tab, "Payouts")
  tab.click("Take Kittiwake out of service")
  fill_in(tab, [("First day out", "2026-12-05"), ("Last day out", "2026-12-05")])
  tab.click("Save")
  expect rows_in(tab, ".spells").any(row => row.starts_with("Kittiwake | Repairs | Dec 5, 2026"))

  tab.reload()
  expect statement_and_file(tab) == before and adjustments_due(tab) == []
}

test "the newest period is first, and a loss says how it was shared" {
  tab = open_tab("/payouts")
  close_period(tab)
  enter_earnings(tab, "-248")
  close_period(tab)
  expect closed_periods(tab) == ["Jan 1, 2027 to Jan 31, 2027", december]
  expect tab.texts(css(".year h2")) == ["2027", "2026"]
  tab.click("Jan 1, 2027 to Jan 31, 2027")
  expect tab.is_visible("This loss was billed by days in service alone.")

  tab.click("Undo")
  tab.click("Back to the history")
  expect closed_periods(tab) == [december]
}

test "a statement says that days alone decided only if they shared some money" {
  set_time_limit(120s)
  (has_weights, has_earnings) = each((false, true), (false, false), (true, false))
  tab = open_tab("/")
  if not has_weights {
    for voyage in tab.texts(css(".controls .name")) { tab.type("Weight of {voyage}", "0") }
  }

  if not has_earnings { enter_earnings(tab, "0") }
  close_period(tab)
  go_to(tab, "History")
  expect tab.has_text(css(".periods"), "Unsaved weights") == not has_weights

  (_, file) = statement_and_file(tab)
  expect csv.rows(file, ',')[1][6..] == [
    if has_earnings { "658217.65" } else { "0.00" },
    if has_weights { "Points and days" } else { "Days alone" },
  ]

  expect tab.is_visible("No ship in service had any points, so days in service alone decided.")
    == has_earnings
  if has_earnings {
    expect rows_in(tab, ".dues")[1].starts_with("Kallis Maritime | $1,061,641.37")
  }
}

test "of two equal weightings a statement names the first, and keeps that name once it's closed" {
  set_time_limit(120s)
  tab = open_tab("/")
  tab.click("Save these weights")
  tab.type("Name", "Agreed for 2027")
  tab.click("Save")
  tab.click("Agreed for 2027")
  expect tab.texts(css(".chips [aria-pressed=true]")) == ["Hard winter", "Agreed for 2027"]
  go_to(tab, "Payouts")
  expect tab.is_visible("Hard winter, fuel at $620")

  close_period(tab)
  go_to(tab, "Compare")
  tab.click("Remove Hard winter")
  go_to(tab, "Payouts")
  expect tab.is_visible("Agreed for 2027, fuel at $620")
  go_to(tab, "History")
  expect rows_in(tab, ".periods") == ["{december} | Hard winter | $620 | $4,862,317.45"]
}

test "on a phone, each owner's total is on one line" {
  tab = open_blank_tab()
  tab.set_language(each("en-US", "en-GB"))
  tab.resize(360, 800)
  tab.visit("/payouts")
  close_period(tab)
  for address in ["/history", "/history/2026-12-01"] {
    tab.visit(address)
    expect tab.texts(css(":is(.year, .dues) strong"))[0].ends_with("$1,720,672.36")
    for total in tab.bounding_boxes(css(":is(.year, .dues) strong")) { expect total.height < 25.0 }
  }
}
