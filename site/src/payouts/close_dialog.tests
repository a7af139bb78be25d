// Closing a period: what is confirmed, which period opens next, and when a close is refused.
import json
import test_tabs { css, open_tab }
import ../driving {
  adjustments_due, close_period, closed_periods, enter_dates, enter_earnings, fill_in, open_period,
  set_fuel_price, store_pool, store_text, stored_text,
}
import ../rules/example { example_pool }

with test_tabs

const december = "$4,862,317.45 for Dec 1, 2026 to Dec 31, 2026"
const january = "$0.00 for Jan 1, 2027 to Jan 31, 2027"

test "a period is closed only once its terms have been confirmed" {
  tab = open_tab("/payouts")
  tab.click("Close period")
  expect tab.texts(css("dialog dd")) == [
    "Dec 1, 2026 to Dec 31, 2026",
    "$4,862,317.45",
    "Hard winter Gulf diesel 15, Brazil gasoil 15, Atlantic gasoline 20, West Africa jet 10, Baltic winter 30, Irish Sea shuttle 10",
    "$620 a tonne",
  ]

  tab.click("Cancel")
  expect open_period(tab) == december and stored_text(tab) is none
  close_period(tab)
  tab.reload()
  expect open_period(tab) == january
}

test "the next period stays after the closed one and is as long, and Undo takes a close back" {
  set_time_limit(120s)
  tab = open_tab("/payouts")
  close_period(tab)
  enter_dates(tab, "2026-12-31", "2027-01-31")
  expect tab.texts(css(".field-error"))
    == ["The period has to start after the last one that was closed, Dec 1, 2026 to Dec 31, 2026."]
  expect tab.attribute("First day", "aria-invalid") == "true"
  tab.click("Cancel")
  tab.click("Undo")
  expect open_period(tab) == december and stored_text(tab) == json.encode(example_pool())
  expect closed_periods(tab) == [] and tab.is_visible("No period has been closed yet.")

  enter_dates(tab, "2026-10-01", "2026-12-31")
  close_period(tab)
  expect open_period(tab) == "$0.00 for Jan 1, 2027 to Mar 31, 2027"
  tab.click("Undo")
  enter_dates(tab, "2026-12-10", "2026-12-19")
  close_period(tab)
  expect open_period(tab) == "$0.00 for Dec 20, 2026 to Dec 29, 2026"
}

test "a close that would leave money with no ship in service is refused, with the reason" {
  var pool = example_pool()
  for id in [0, 2, 3, 4, 5, 6, 7] { pool.remove_ship(id) }
  tab = open_tab("/payouts")
  store_pool(tab, pool)
  enter_dates(tab, "2026-12-07", "2026-12-18")
  close_period(tab)
  expect tab.texts(css(".form-error")) == [
    "That would leave money with no ship in service to share it, from Dec 7, 2026 to Dec 18, 2026.",
  ]
  tab.click("Cancel")
  enter_earnings(tab, "0")
  close_period(tab)
  expect open_period(tab) == "$0.00 for Dec 19, 2026 to Dec 30, 2026"
}

test "a close is refused once another tab has closed the period or changed its statement" {
  set_time_limit(120s)
  (is_heard, is_closed) = (each(false, true), each(false, true))
  (tab, other) = (open_tab("/payouts"), open_tab("/", browser: "other"))
  tab.click("Close period")
  shown = tab.texts(css("dialog dd"))
  if is_closed { close_period(other) } else { set_fuel_price(other, "738") }
  store_text(tab, stored_text(other), is_heard: is_heard)
  for _ in 0..2 {
    tab.click("Close the period")
    expect tab.has_text(css("dialog"), "The statement has changed since it was shown here")
    expect stored_text(tab) == stored_text(other) and tab.texts(css("dialog dd")) == shown
  }

  tab.click("Cancel")
  expect open_period(tab) == if is_closed { january } else { december }
  expect closed_periods(tab) == if is_closed { ["Dec 1, 2026 to Dec 31, 2026"] } else { [] }
}

test "earnings are refused from a form whose period another tab has closed, or has undone" {
  set_time_limit(120s)
  (is_heard, is_undone) = (each(false, true), each(false, true))
  (tab, other) = (open_tab("/payouts"), open_tab("/payouts", browser: "other"))
  if is_undone {
    for one in [tab, other] { close_period(one) }
  }

  tab.click("Enter earnings")
  first_day = tab.value("First day")
  if is_undone { other.click("Undo") } else { close_period(other) }
  store_text(tab, stored_text(other), is_heard: is_heard)
  fill_in(tab, [("The pool’s net earnings", "5,000,000")])
  for _ in 0..2 {
    tab.click("Save")
    expect tab.has_text(css("dialog"), "This form’s period is no longer open")
    expect stored_text(tab) == stored_text(other) and tab.value("First day") == first_day
  }

  tab.click("Cancel")
  expect open_period(tab) == if is_undone { december } else { january }
  expect adjustments_due(tab) == []
}
