// Correcting a closed period's earnings, and the adjustments that follow.
import csv
import test_tabs { BrowserTab, css, open_tab }
import ../driving {
  adjustments_due, close_period, closed_periods, correct, drop_file, enter_dates, enter_earnings,
  expect_stored, fill_in, go_to, open_period, open_statement, owners_due, remove_ship, rows_in,
  store_pool, store_text, stored_text,
}
import ../rules/example { example_pool }
import ../rules/units { Usd }

with test_tabs

const december = "Dec 1, 2026 to Dec 31, 2026"
const january = "Jan 1, 2027 to Jan 31, 2027"

const first_adjustments: List<Text> = [
  "Halvorsen Tank $42,465.49",
  "Kallis Maritime $20,231.79",
  "Lim Brothers $23,234.55",
  "Okafor Lines $34,068.17",
]

fn corrected_december() -> BrowserTab {
  tab = open_tab("/payouts")
  close_period(tab)
  correct(tab, december, "4,982,317.45")
  tab
}

test "corrected earnings give adjustments that are due beside the open period's shares" {
  set_time_limit(120s)
  tab = corrected_december()
  expect tab.is_visible("The earnings have since been corrected to $4,982,317.45.")
  expect tab.texts(css(".terms dd"))[1] == "$4,862,317.45"
  expect rows_in(tab, ".statement")[6]
    == "Niger Star | Okafor Lines | 31 of 31 | 149.53 | $976,691.85"
  go_to(tab, "History")
  expect rows_in(tab, ".periods")[0].ends_with("$4,862,317.45 | $4,982,317.45")
  expect owners_due(tab, figure: :adjustments) == first_adjustments
  expect adjustments_due(tab)[6]
    == "Niger Star | Okafor Lines | {december} | 149.53 | 31 of 31 | $24,104.35"

  enter_earnings(tab, "5,000,000")
  shares: List<Text> = [
    "Halvorsen Tank $1,760,022.00",
    "Kallis Maritime $988,574.86",
    "Lim Brothers $930,511.63",
    "Okafor Lines $1,320,891.51",
  ]
  expect owners_due(tab, figure: :share) == shares
  expect owners_due(tab) == [
    "Halvorsen Tank $1,802,487.49",
    "Kallis Maritime $1,008,806.65",
    "Lim Brothers $953,746.18",
    "Okafor Lines $1,354,959.68",
  ]
  tab.click("Download CSV")
  rows = csv.rows(tab.downloads()[0].text(), ',')[1..]
  expect rows.map(row => "{row[0]} {row[1]} {row[7]}")
    == List<Text>.filled(8, "2027-01-01 2027-01-31 Points and days")
      + List<Text>.filled(8, "2026-12-01 2026-12-31 Adjustment")
  expect rows.sum(row => Usd.read(row[6]) else panic("that's a sum")) == 5_120_000

  go_to(tab, "Points")
  expect tab.texts(css(".paid")).sorted()
    == shares.map(share => "{share.cut_last(' ').1 else ""}").sorted()
}

// Returns all that's closed: each year's totals, and each statement's tables.
fn books(tab: BrowserTab) -> List<Text> {
  go_to(tab, "History")
  var shown = rows_in(tab, ".year:nth-of-type(2)") + rows_in(tab, ".year:nth-of-type(3)")
  for period in [january, december] {
    open_statement(tab, period)
    shown.append(tab.texts(css(".panel")))
  }

  shown
}

test "adjustments close with the open period, and a second correction counts them" {
  set_time_limit(120s)
  tab = corrected_december()
  enter_earnings(tab, "5,000,000")
  due = adjustments_due(tab)
  tab.click("Close period")
  expect tab.is_visible("8 adjustments close with it.")
  tab.click("Close the period")
  expect open_period(tab) == "$0.00 for Feb 1, 2027 to Feb 28, 2027" and adjustments_due(tab) == []
  open_statement(tab, january)
  expect rows_in(tab, ".adjustments") == due
  before = books(tab)
  expect before[..8] == [
    "Halvorsen Tank | $1,760,022.00 | $42,465.49 | $1,802,487.49",
    "Kallis Maritime | $988,574.86 | $20,231.79 | $1,008,806.65",
    "Lim Brothers | $930,511.63 | $23,234.55 | $953,746.18",
    "Okafor Lines | $1,320,891.51 | $34,068.17 | $1,354,959.68",
    "Halvorsen Tank | $1,720,672.36 | $0.00 | $1,720,672.36",
    "Kallis Maritime | $819,778.26 | $0.00 | $819,778.26",
    "Lim Brothers | $941,447.81 | $0.00 | $941,447.81",
    "Okafor Lines | $1,380,419.02 | $0.00 | $1,380,419.02",
  ]

  correct(tab, december, "4,900,000")
  second_adjustments: List<Text> = [
    "Halvorsen Tank -$29,130.42",
    "Kallis Maritime -$13,878.58",
    "Lim Brothers -$15,938.41",
    "Okafor Lines -$23,370.04",
  ]
  expect owners_due(tab, figure: :adjustments) == second_adjustments and books(tab) == before

  tab.click("Your pool")
  tab.click("Save to a file")
  tab.click("Start empty")
  tab.click("Replace")
  expect closed_periods(tab) == []
  drop_file(tab, tab.downloads()[0].text())
  tab.click("Replace")
  expect owners_due(tab, figure: :adjustments) == second_adjustments and books(tab) == before
  correct(tab, december, "4,982,317.45")
  expect adjustments_due(tab) == []
}

test "an adjustment goes to the owner who had the ship then, by the points that she had then" {
  set_time_limit(120s)
  tab = open_tab("/payouts")
  close_period(tab)
  go_to(tab, "Fleet")
  tab.click("Edit Niger Star")
  tab.type("Owner", "Lim Brothers")
  tab.click("Save")
  for ship in ["Aegean Atlas", "Aegean Titan"] { remove_ship(tab, ship) }
  go_to(tab, "Points")
  tab.click("Long-haul boom")
  expect adjustments_due(tab) == []

  correct(tab, december, "4,982,317.45")
  expect owners_due(tab, figure: :adjustments) == first_adjustments
  expect rows_in(tab, ".dues")[1] == "Kallis Maritime | $0.00 | $20,231.79 | $20,231.79"
  expect adjustments_due(tab)[6]
    == "Niger Star | Okafor Lines | {december} | 149.53 | 31 of 31 | $24,104.35"

  correct(tab, december, "-1,000,000")
  expect adjustments_due(tab)[6].ends_with("| -$1,112,063.03")
  expect owners_due(tab, figure: :adjustments) == [
    "Halvorsen Tank -$1,973,947.47",
    "Kallis Maritime -$1,038,118.87",
    "Lim Brothers -$1,199,089.73",
    "Okafor Lines -$1,651,161.38",
  ]
}

test "a correction that would leave money with no ship in service is refused, with the reason" {
  set_time_limit(120s)
  var pool = example_pool()
  for id in [0, 2, 3, 4, 5, 6, 7] { pool.remove_ship(id) }
  pool.earnings = 0
  tab = open_tab("/payouts")
  store_pool(tab, pool)
  enter_dates(tab, "2026-12-07", "2026-12-18")
  close_period(tab)

  docked = "Dec 7, 2026 to Dec 18, 2026"
  reason = "That would leave money with no ship in service to share it, from {docked}."
  correct(tab, docked, "100")
  expect tab.texts(css(".form-error")) == [reason]
  tab.click("Cancel")
  go_to(tab, "Payouts")
  tab.click("Edit Dry dock of Aegean Titan")
  tab.click("Remove")
  correct(tab, docked, "100")
  expect owners_due(tab) == ["Kallis Maritime $100.00"]

  tab.click("Take Aegean Titan out of service")
  fill_in(tab, [("First day out", "2026-12-07"), ("Last day out", "2026-12-18")])
  tab.click("Save")
  expect tab.texts(css(".form-error")) == [reason]
}

test "an untouched form keeps another tab's correction, and a changed one needs its period" {
  set_time_limit(120s)
  is_heard = each(false, true)
  (tab, other) = (open_tab("/payouts"), open_tab("/payouts", browser: "other"))
  for one in [tab, other] { close_period(one) }
  open_statement(tab, december)
  tab.click("Correct earnings")
  correct(other, december, "100")
  store_text(tab, stored_text(other), is_heard: is_heard)
  tab.click("Save")
  expect tab.is_visible("The earnings have since been corrected to $100.00.")

  tab.click("Correct earnings")
  tab.type("The pool’s net earnings", "200")
  store_pool(tab, example_pool(), is_heard: is_heard)
  tab.click("Save")
  expect tab.texts(css(".form-error")) == ["This period is no longer closed, so nothing was saved."]
  expect_stored(tab, example_pool())
}
