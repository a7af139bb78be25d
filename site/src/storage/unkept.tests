// While the browser hasn't got the whole pool, every screen says so.
import json
import test_tabs { BrowserTab, css, open_tab }
import ../driving {
  close_period, drop_file, enter_earnings, go_to, open_period, rows_in, set_fuel_price, store_text,
  stored_text,
}
import ../rules/example { example_pool }
import ../rules/pool { Pool }

with test_tabs

const warning = "Your latest changes aren’t kept in this browser"

fn is_warning(tab: BrowserTab) -> Bool { tab.has_text(css("main"), warning) }

fn dismiss_all(tab: BrowserTab) {
  while tab.is_visible("Dismiss") { tab.click("Dismiss") }
}

test "a full browser goes on warning, and offers the pool as a file, until it has kept it all" {
  tab = open_tab("/")
  tab.set_storage_full(true)
  enter_earnings(tab, "5,000,000")
  dismiss_all(tab)
  close_period(tab)
  for screen in tab.texts(css("nav a")) {
    go_to(tab, screen)
    expect is_warning(tab) and tab.texts(css(".unkept button")) == ["Save to a file"]
  }

  tab.click("Save to a file")
  expect is_warning(tab)
  other = open_tab("/history", browser: "other")
  drop_file(other, tab.downloads()[0].text())
  other.click("Replace")
  expect rows_in(other, ".year")[3] == "Okafor Lines | $1,419,507.29 | $0.00 | $1,419,507.29"

  tab.set_storage_full(false)
  enter_earnings(tab, "1,000,000")
  expect not is_warning(tab)
  tab.reload()
  expect open_period(tab) == "$1,000,000.00 for Jan 1, 2027 to Jan 31, 2027"
  go_to(tab, "History")
  expect rows_in(tab, ".periods")
    == ["Dec 1, 2026 to Dec 31, 2026 | Hard winter | $620 | $5,000,000.00"]
}

type Price = Int where 619 <= it <= 622
type Event = enter(Price) | enter_elsewhere(Price) | fill | make_room | undo | redo | reload

// Returns the fuel price that a reload would give.
fn price_kept(tab: BrowserTab) -> Int {
  text = stored_text(tab) else return example_pool().fuel_price
  json.decode<Pool>(text).fuel_price
}

// The example's price is among the few, so the pool often comes back to what the browser has.
fn expect_true_warnings(events: [Event]) {
  (tab, other) = (open_tab("/"), open_tab("/"))
  tab.set_storage_full(true)
  for event in events {
    match event {
      :enter(price) => set_fuel_price(tab, "{price}")
      :enter_elsewhere(price) => set_fuel_price(other, "{price}")
      :fill | :make_room => tab.set_storage_full(event is :fill)
      :undo => if tab.is_enabled("Undo") { tab.click("Undo") }
      :redo => if tab.is_enabled("Redo") { tab.click("Redo") }
      :reload => tab.reload()
    }

    for one in [tab, other] {
      dismiss_all(one)
      expect is_warning(one) == (one.value("Slide the fuel price") != "{price_kept(one)}")
    }
  }
}

test "whatever happens, a tab warns just while a reload would change its pool" (
  events: [Event; 6],
) {
  set_time_limit(120s)
  expect_true_warnings(events)
}

test "the warning goes if the browser has the same pool again, and not if it has another tab's" {
  set_time_limit(120s)
  expect_true_warnings(match each(0..4) {
    0 => [:enter(621), :undo, :redo]
    1 => [:make_room, :enter(619), :fill, :enter(621), :undo, :make_room, :enter_elsewhere(622)]
    2 => [:enter(621), :make_room, :enter_elsewhere(621), :enter(622), :undo]
    else => [:enter(621), :make_room, :enter_elsewhere(622), :enter(619), :reload]
  })
}

test "the warning stays in sight, below the bar, far down a screen" {
  tab = open_tab("/payouts")
  tab.resize(each(360, 1280), 600)
  tab.set_storage_full(true)
  tab.click("Edit Dry dock of Aegean Titan")
  tab.click("Remove")
  tab.scroll_by(css("h2", text: "Out of service"), 0.0, 5000.0)
  (notice, bar) = (tab.bounding_box(css(".unkept")), tab.bounding_box(css(".shell > header")))
  expect bar.y + bar.height <= notice.y < 100.0 and not tab.overflows_horizontally(css("html"))
}

test "discarding an unreadable text to make room loses no change" {
  tab = open_tab("/")
  store_text(tab, "damaged")
  tab.set_storage_full(true)
  set_fuel_price(tab, "700")
  tab.click("Discard the text")
  tab.click("Discard")
  expect is_warning(tab)
  tab.set_storage_full(false)
  tab.type("Weight of Gulf diesel", "60")
  expect not is_warning(tab) and price_kept(tab) == 700
}
