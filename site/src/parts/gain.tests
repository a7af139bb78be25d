import test_tabs { css, open_tab }
import ../driving { close_period, go_to, rows_in, store_pool }
import ../rules/example { example_pool }
import ../rules/units { Usd }

with test_tabs

const notice = "There are no earnings to share yet."

test "after a close, a notice stands in for the gains until earnings are entered" {
  set_time_limit(120s)
  tab = open_tab("/payouts")
  close_period(tab)
  go_to(tab, "Points")
  expect tab.has_text(css(".owners"), notice) and not tab.has_text(css("main"), "No change")
  expect tab.texts(css(".score strong"))[6] == "149.53"

  go_to(tab, "Compare")
  expect tab.has_text(css(".weightings"), notice) and not tab.has_text(css("main"), "No change")
  expect rows_in(tab, ".weightings")[0] == "Pool agreement | at $774 | Use"
  expect tab.is_visible("Use Long-haul boom") and tab.is_visible("Remove Hard winter")

  go_to(tab, each("Points", "Compare"))
  tab.click("Enter them on Payouts")
  tab.click("Enter earnings")
  tab.type("The pool’s net earnings", "5,000,000")
  tab.click("Save")
  go_to(tab, "Points")
  expect not tab.has_text(css("main"), notice)
  expect tab.texts(css(".owners dl > :nth-child(2) :is(dt, dd)"))
    == ["Halvorsen Tank", "$1,760,022.00", "+$311,165.12"]
  go_to(tab, "Compare")
  expect not tab.has_text(css("main"), notice)
  expect rows_in(tab, ".weightings")[2].contains("+$311,165.12")
}

test "gains, and the warning about them, are shown just when there's a cent to share" {
  var pool = example_pool()
  pool.weights = Map()
  pool.save_weighting(1, "Pool agreement", pool.weights)
  tab = open_tab(each("/", "/compare"))
  for cents in [-1, 0, 1] {
    pool.earnings = Usd.units(cents)
    store_pool(tab, pool)
    expect tab.has_text(css("main"), notice) == (cents == 0)
    expect (tab.count(css(".gain")) == 0) == (cents == 0)
    expect tab.has_text(css("main"), "Gains that involve it") == (cents > 0)
  }
}
