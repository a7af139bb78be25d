import json
import test_tabs { open_tab }
import ./driving { set_fuel_price, store_text, stored_text }
import ./rules/example { example_pool }

with test_tabs

const gulf = "Weight of Gulf diesel"

test "changes are undone and redone, by button or by key" {
  tab = open_tab("/")
  expect tab.is_disabled("Undo") and tab.is_disabled("Redo")
  tab.type(gulf, "60")
  tab.type(gulf, "70")
  tab.click("Undo")
  expect tab.value(gulf) == "60"
  tab.press("control+z")
  expect tab.value(gulf) == "15" and tab.is_disabled("Undo")
  tab.press("control+shift+z")
  tab.click("Redo")
  expect tab.value(gulf) == "70" and tab.is_disabled("Redo")
}

test "a whole drag is one step" {
  tab = open_tab("/")
  width = tab.bounding_box(gulf).width
  tab.point_at(gulf, width * 0.3, 8.0)
  tab.pointer_down()
  for part in [0.5, 0.7, 0.99] { tab.point_at(gulf, width * part, 8.0) }
  tab.pointer_up()
  expect tab.value(gulf) == "100"
  tab.click("Undo")
  expect tab.value(gulf) == "15" and tab.is_disabled("Undo")
}

test "a replaced pool comes back, even after an arrow key has been held on a slider" {
  tab = open_tab("/")
  set_fuel_price(tab, "700")
  tab.click("Your pool")
  tab.click("Load the example")
  tab.click("Replace")
  tab.focus("Slide the fuel price")
  tab.key_down("right")
  for _ in 1..210 { tab.key_repeat("right") }
  tab.key_up("right")
  expect tab.value("Fuel, $ a tonne") == "830"

  for _ in 0..210 { tab.press("control+z") }
  expect tab.value("Fuel, $ a tonne") == "620"
  tab.press("control+z")
  expect tab.value("Fuel, $ a tonne") == "700"
}

test "two tabs keep each other's changes, and neither can undo the other's" {
  first = open_tab("/")
  second = open_tab("/")
  first.type(gulf, "60")
  set_fuel_price(second, "900")
  expect first.value("Fuel, $ a tonne") == "900" and second.value(gulf) == "60"
  expect first.is_disabled("Undo")
  second.click("Undo")
  expect first.value("Fuel, $ a tonne") == "620" and first.value(gulf) == "60"
}

test "Undo doesn't erase another tab's change that this one hasn't heard of" {
  tab = open_tab("/")
  set_fuel_price(tab, "700")
  theirs = json.encode(example_pool()).replace("Little Egret", "Great Egret")
  store_text(tab, theirs, is_heard: false)
  tab.click("Undo")
  expect stored_text(tab) == theirs
  expect tab.is_visible("Great Egret") and tab.is_disabled("Undo") and tab.is_disabled("Redo")
}

test "changes that couldn't be saved can still be undone and redone" {
  tab = open_tab("/")
  set_fuel_price(tab, "700")
  tab.set_storage_full(true)
  for price in ["800", "900"] { set_fuel_price(tab, price) }
  for (button, price) in [("Undo", "800"), ("Undo", "700"), ("Undo", "620"), ("Redo", "700")] {
    tab.click(button)
    expect tab.value("Fuel, $ a tonne") == price
  }
}
