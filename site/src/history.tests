// Checks Undo and Redo against a plain list of all that the browser has saved.
import json
import test_tabs { BrowserTab, css, open_tab }
import ./driving { set_fuel_price, store_text, stored_text }
import ./rules/example { example_pool }

with test_tabs

type Doing =
  | slide_fuel
  | type_fuel
  | slide_weight
  | use_weighting
  | remove_ship
  | load_example
  | open_reordered_file

// The same pool with two weights in each other's places, which `==` can't tell from it.
fn reordered(pool: Str) -> Text { pool.replace("[0,45],[1,30]", "[1,30],[0,45]") }

fn saved(tab: BrowserTab) -> Text { stored_text(tab) else json.encode(example_pool()) }

// `count` varies what's entered.
fn carry_out(tab: BrowserTab, doing: Doing, count: Int) {
  match doing {
    :slide_fuel => tab.type("Slide the fuel price", "{700 + count % 1000}")
    :type_fuel => set_fuel_price(tab, "{100 + count % 3}")
    :slide_weight => tab.type("Weight of Gulf diesel", "{count % 100}")
    :use_weighting => tab.click("Pool agreement")
    :remove_ship => {
      tab.click("Fleet")
      if tab.is_visible("Edit Aegean Titan") {
        tab.click("Edit Aegean Titan")
        tab.click("Remove")
      }

      tab.click("Points")
    }
    :load_example => {
      tab.click("Your pool")
      tab.click("Load the example")
      tab.click("Replace")
    }
    :open_reordered_file => {
      tab.add_file("{count}.json", "application/json", reordered(saved(tab)).bytes)
      tab.click("Your pool")
      tab.type(css("input[type=file]"), "{count}.json")
      tab.click("Replace")
    }
  }
}

fn expect_all_can_be_undone(doings: [Doing]) {
  tab = open_tab("/")
  var pools: List<Text> = [saved(tab)]
  for doing in doings {
    carry_out(tab, doing, pools.size)
    if saved(tab) != pools[pools.size - 1] { pools.push(saved(tab)) }
  }

  for pool in reverse pools[..pools.size - 1] {
    expect tab.is_enabled("Undo")
    tab.click("Undo")
    expect saved(tab) == pool
  }

  expect tab.is_disabled("Undo")
  for pool in pools[1..] {
    tab.click("Redo")
    expect saved(tab) == pool
  }

  expect tab.is_disabled("Redo")
}

test "whatever is done, Undo goes back through every pool, and Redo forward" (doings: [Doing; 4]) {
  set_time_limit(120s)
  expect_all_can_be_undone(doings)
}

test "that's so after more than a thousand changes" {
  set_time_limit(5m)
  expect_all_can_be_undone(List.filled(1001, Doing.slide_fuel))
}

test "opening a file that differs only in its order can be undone" {
  expect_all_can_be_undone([:type_fuel, :open_reordered_file])
}

type Move = undo | redo | slide_fuel | slide_weight | use_weighting

fn make(tab: BrowserTab, moves: [Move]) {
  for count, move in moves {
    match move {
      :undo => tab.press("control+z")
      :redo => tab.press("control+shift+z")
      :slide_fuel => carry_out(tab, :slide_fuel, count)
      :slide_weight => carry_out(tab, :slide_weight, count)
      :use_weighting => carry_out(tab, :use_weighting, count)
    }
  }
}

test "another tab's change is kept, whether or not this tab has heard of it" (
  before: [Move; 3],
  after: [Move; 3],
  is_heard: Bool,
) {
  set_time_limit(120s)
  tab = open_tab("/")
  make(tab, before)
  store_text(tab, saved(tab).replace("Little Egret", "Great Egret"), is_heard: is_heard)
  make(tab, after)
  expect saved(tab).contains("Great Egret")
}
