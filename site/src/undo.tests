// Undo and Redo, in one tab and beside another.
import json
import test_tabs { BrowserTab, css, open_tab }
import ./driving { set_fuel_price, store_text, stored_text }
import ./rules/example { example_pool }

with test_tabs

const gulf = "Weight of Gulf diesel"

test "changes are undone and redone, by button or by key" {
  tab = open_tab("/")
  expect tab.is_disabled("Undo") and tab.is_disabled("Redo")
  tab.type(gulf, "60")
  tab.type(gulf, "70")
  tab.click("Undo")
  expect tab.value(gulf) == "60"
  tab.press("control+z")
  expect tab.value(gulf) == "15" and tab.is_disabled("Undo")
  tab.press("control+shift+z")
  tab.click("Redo")
  expect tab.value(gulf) == "70" and tab.is_disabled("Redo")
}

test "a whole drag is one step" {
  tab = open_tab("/")
  width = tab.bounding_box(gulf).width
  tab.point_at(gulf, width * 0.3, 8.0)
  tab.pointer_down()
  for part in [0.5, 0.7, 0.99] { tab.point_at(gulf, width * part, 8.0) }
  tab.pointer_up()
  expect tab.value(gulf) == "100"
  tab.click("Undo")
  expect tab.value(gulf) == "15" and tab.is_disabled("Undo")
}

test "a replaced pool comes back, even after an arrow key has been held on a slider" {
  tab = open_tab("/")
  set_fuel_price(tab, "700")
  tab.click("Your pool")
  tab.click("Load the example")
  tab.click("Replace")
  tab.focus("Slide the fuel price")
  tab.key_down("right")
  for _ in 1..210 { tab.key_repeat("right") }
  tab.key_up("right")
  expect tab.value("Fuel, $ a tonne") == "830"

  for _ in 0..210 { tab.press("control+z") }
  expect tab.value("Fuel, $ a tonne") == "620"
  tab.press("control+z")
  expect tab.value("Fuel, $ a tonne") == "700"
}

test "two tabs keep each other's changes, and neither can undo the other's" {
  first = open_tab("/")
  second = open_tab("/")
  first.type(gulf, "60")
  set_fuel_price(second, "900")
  expect first.value("Fuel, $ a tonne") == "900" and second.value(gulf) == "60"
  expect first.is_disabled("Undo")
  second.click("Undo")
  expect first.value("Fuel, $ a tonne") == "620" and first.value(gulf) == "60"
}

test "Undo doesn't erase another tab's change that this one hasn't heard of" {
  tab = open_tab("/")
  set_fuel_price(tab, "700")
  theirs = json.encode(example_pool()).replace("Little Egret", "Great Egret")
  store_text(tab, theirs, is_heard: false)
  tab.click("Undo")
  expect stored_text(tab) == theirs
  expect tab.is_visible("Great Egret") and tab.is_disabled("Undo") and tab.is_disabled("Redo")
}

test "changes that couldn't be saved can still be undone and redone" {
  tab = open_tab("/")
  set_fuel_price(tab, "700")
  tab.set_storage_full(true)
  for price in ["800", "900"] { set_fuel_price(tab, price) }
  for (button, price) in [("Undo", "800"), ("Undo", "700"), ("Undo", "620"), ("Redo", "700")] {
    tab.click(button)
    expect tab.value("Fuel, $ a tonne") == price
  }
}

// The rest checks them against a plain list of all that the browser has saved.

type Doing =
  | slide_fuel
  | type_fuel
  | slide_weight
  | use_weighting
  | remove_ship
  | load_example
  | open_reordered_file

// The same pool with two weights in each other's places, which `==` can't tell from it.
fn reordered(pool: Str) -> Text { pool.replace("[0,45],[1,30]", "[1,30],[0,45]") }

fn saved(tab: BrowserTab) -> Text { stored_text(tab) else json.encode(example_pool()) }

// `count` varies what's entered.
fn carry_out(tab: BrowserTab, doing: Doing, count: Int) {
  match doing {
    :slide_fuel => tab.type("Slide the fuel price", "{700 + count % 1000}")
    :type_fuel => set_fuel_price(tab, "{100 + count % 3}")
    :slide_weight => tab.type("Weight of Gulf diesel", "{count % 100}")
    :use_weighting => tab.click("Pool agreement")
    :remove_ship => {
      tab.click("Fleet")
      if tab.is_visible("Edit Aegean Titan") {
        tab.click("Edit Aegean Titan")
        tab.click("Remove")
      }

      tab.click("Points")
    }
    :load_example => {
      tab.click("Your pool")
      tab.click("Load the example")
      tab.click("Replace")
    }
    :open_reordered_file => {
      tab.add_file("{count}.json", "application/json", reordered(saved(tab)).bytes)
      tab.click("Your pool")
      tab.type(css("input[type=file]"), "{count}.json")
      tab.click("Replace")
    }
  }
}

fn expect_all_can_be_undone(doings: [Doing]) {
  tab = open_tab("/")
  var pools: List<Text> = [saved(tab)]
  for doing in doings {
    carry_out(tab, doing, pools.size)
    if saved(tab) != pools[pools.size - 1] { pools.push(saved(tab)) }
  }

  for pool in reverse pools[..pools.size - 1] {
    expect tab.is_enabled("Undo")
    tab.click("Undo")
    expect saved(tab) == pool
  }

  expect tab.is_disabled("Undo")
  for pool in pools[1..] {
    tab.click("Redo")
    expect saved(tab) == pool
  }

  expect tab.is_disabled("Redo")
}

test "whatever is done, Undo goes back through every pool, and Redo forward" (doings: [Doing; 4]) {
  set_time_limit(120s)
  expect_all_can_be_undone(doings)
}

test "that's so after more than a thousand changes" {
  set_time_limit(5m)
  expect_all_can_be_undone(List.filled(1001, Doing.slide_fuel))
}

test "opening a file that differs only in its order can be undone" {
  expect_all_can_be_undone([:type_fuel, :open_reordered_file])
}

type Move = undo | redo | slide_fuel | slide_weight | use_weighting

fn make(tab: BrowserTab, moves: [Move]) {
  for count, move in moves {
    match move {
      :undo => tab.press("control+z")
      :redo => tab.press("control+shift+z")
      :slide_fuel => carry_out(tab, :slide_fuel, count)
      :slide_weight => carry_out(tab, :slide_weight, count)
      :use_weighting => carry_out(tab, :use_weighting, count)
    }
  }
}

test "another tab's change is kept, whether or not this tab has heard of it" (
  before: [Move; 3],
  after: [Move; 3],
  is_heard: Bool,
) {
  set_time_limit(120s)
  tab = open_tab("/")
  make(tab, before)
  store_text(tab, saved(tab).replace("Little Egret", "Great Egret"), is_heard: is_heard)
  make(tab, after)
  expect saved(tab).contains("Great Egret")
}
