// A loss is shared by days in service. The expected figures were worked out apart from the program.
import csv
import test_tabs { BrowserTab, css, open_tab }
import ./driving { add_ban, enter_earnings, fill_in, go_to, lift_ban, payout_of, points_shown }
import ./rules/example { example_pool }

with test_tabs

const notice = "A loss is shared by days in service alone"

// They're in the fleet's order.
fn bills(tab: BrowserTab) -> List<Text> {
  example_pool().ships.values().map(ship => payout_of(tab, ship.name))
}

const bills_by_days: List<Text> = [
  "-$135,371.18", "-$82,969.43", "-$135,371.18", "-$117,903.93",
  "-$135,371.18", "-$122,270.74", "-$135,371.18", "-$135,371.18",
]

test "a loss is billed by days, and each screen says so" {
  tab = open_tab("/")
  enter_earnings(tab, "-1,000,000")
  expect bills(tab) == bills_by_days
  expect tab.texts(css(".subtotal"))
    == ["-$253,275.11", "-$218,340.61", "-$257,641.92", "-$270,742.36"]
  expect tab.has_text(css(".alert"), notice)

  tab.click("Download CSV")
  for i, row in csv.rows(tab.downloads()[0].text(), ',')[1..] {
    expect row[6] == bills_by_days[i].replace("$", "").replace(",", "")
  }

  go_to(tab, "Points")
  expect points_shown(tab) == "73.79 84.38 140.80 140.80 99.84 49.04 149.53 61.81"
  for (screen, gains) in [("Points", 4), ("Compare", 12)] {
    go_to(tab, screen)
    expect tab.has_text(css(".alert"), notice)
    expect tab.texts(css(".gain")) == List<Text>.filled(gains, "No change")
  }
}

test "a ship that's barred everywhere still bears her part of a loss" {
  tab = open_tab("/")
  enter_earnings(tab, "-1,000,000")
  go_to(tab, "Fleet")
  tab.click("Edit Niger Star")
  for port in ["Rotterdam", "Houston"] { add_ban(tab, port) }
  tab.click("Save")
  go_to(tab, "Points")
  expect tab.texts(css(".score strong"))[6] == "0.00"
  expect bills(tab) == bills_by_days

  enter_earnings(tab, "1,000,000")
  expect payout_of(tab, "Niger Star") == "$0.00"
  go_to(tab, "Fleet")
  tab.click("Edit Niger Star")
  for port in ["Rotterdam", "Houston"] { lift_ban(tab, port) }
  tab.click("Save")
  expect payout_of(tab, "Niger Star") == "$200,869.62"
}

test "a ship that's out for the whole period bears no loss, and odd cents go to the first ships" {
  tab = open_tab("/")
  enter_earnings(tab, "-1,000,000")
  tab.click("Edit Dry dock of Aegean Titan")
  fill_in(tab, [("First day out", "2026-12-01"), ("Last day out", "2026-12-31")])
  tab.click("Save")
  expect bills(tab) == [
    "-$147,619.05", "$0.00", "-$147,619.05", "-$128,571.43",
    "-$147,619.05", "-$133,333.33", "-$147,619.05", "-$147,619.04",
  ]
}
