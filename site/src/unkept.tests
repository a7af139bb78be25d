// While the browser hasn't got the whole pool, every screen says so.
import test_tabs { BrowserTab, css, open_tab }
import ./driving { close_period, drop_file, enter_earnings, go_to, open_period, rows_in }

with test_tabs

const warning = "Your latest changes aren’t kept in this browser"

fn is_warning(tab: BrowserTab) -> Bool { tab.has_text(css("main"), warning) }

fn dismiss_all(tab: BrowserTab) {
  while tab.is_visible("Dismiss") { tab.click("Dismiss") }
}

test "a full browser goes on warning, and offers the pool as a file, until it has kept it all" {
  tab = open_tab("/")
  tab.set_storage_full(true)
  enter_earnings(tab, "5,000,000")
  dismiss_all(tab)
  close_period(tab)
  for screen in tab.texts(css("nav a")) {
    go_to(tab, screen)
    expect is_warning(tab) and tab.texts(css(".unkept button")) == ["Save to a file"]
  }

  tab.click("Save to a file")
  expect is_warning(tab)
  other = open_tab("/history", browser: "other")
  drop_file(other, tab.downloads()[0].text())
  other.click("Replace")
  expect rows_in(other, ".year")[3] == "Okafor Lines | $1,419,507.29 | $0.00 | $1,419,507.29"

  tab.set_storage_full(false)
  enter_earnings(tab, "1,000,000")
  expect not is_warning(tab)
  tab.reload()
  expect open_period(tab) == "$1,000,000.00 for Jan 1, 2027 to Jan 31, 2027"
  go_to(tab, "History")
  expect rows_in(tab, ".periods")
    == ["Dec 1, 2026 to Dec 31, 2026 | Hard winter | $620 | $5,000,000.00"]
}
