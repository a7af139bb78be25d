import json
import test_tabs { BrowserTab, css, open_tab }
import ../driving { store_pool, stored_text }
import ../rules/example { example_pool }
import ../rules/pool { Pool }
import ../rules/rating { Weight }

with test_tabs

fn in_use(tab: BrowserTab) -> List<Text> { tab.texts(css(".chips [aria-pressed=true]")) }

test "each owner's payout is shown with the gain over the benchmark" {
  tab = open_tab("/")
  expect tab.texts(css(".owners dt"))
    == ["Kallis Maritime", "Halvorsen Tank", "Lim Brothers", "Okafor Lines"]
  expect tab.texts(css(".paid")) == ["$819,778.26", "$1,720,672.36", "$941,447.81", "$1,380,419.02"]
  expect tab.texts(css(".gain")) == ["−$168,838.56", "+$296,396.86", "−$215,473.34", "+$87,915.04"]

  tab.click("Long-haul boom")
  expect in_use(tab) == ["Long-haul boom"]
  expect tab.texts(css(".gain")) == ["+$553,815.15", "−$441,206.11", "+$104,386.54", "−$216,995.58"]
  tab.type("Compared with", "Long-haul boom")
  expect tab.texts(css(".gain")).all(gain => gain == "No change")
}

test "weights are saved under a name, and come back" {
  tab = open_tab("/")
  tab.type("Weight of Gulf diesel", "99")
  expect in_use(tab).is_empty()
  tab.click("Save these weights")
  tab.click("Save")
  expect tab.is_visible("Give a short name.")
  tab.type("Name", "Gulf rush")
  tab.click("Save")
  expect in_use(tab) == ["Gulf rush"]

  tab.click("Pool agreement")
  expect tab.value("Weight of Gulf diesel") == "20"
  tab.click("Gulf rush")
  expect tab.value("Weight of Gulf diesel") == "99"
}

test "a name that's in use is replaced only after a warning" {
  tab = open_tab("/")
  tab.type("Weight of Gulf diesel", "99")
  tab.click("Save these weights")
  tab.type("Name", "hard winter ")
  expect tab.is_visible("This replaces “Hard winter”.")
  tab.click("Replace")
  expect tab.texts(css(".chips [aria-pressed]"))
    == ["Pool agreement", "Long-haul boom", "hard winter"]
}

test "with no weight on any voyage, the page says that days alone decide" {
  tab = open_tab("/")
  expect tab.count(css(".alert")) == 0
  for voyage in tab.texts(css(".controls .name")) { tab.type("Weight of {voyage}", "0") }
  expect tab.has_text(css(".alert"), "shared by days in service alone")

  // Kallis has 50 of the fleet's 229 days.
  expect tab.texts(css(".paid"))[0] == "$1,061,641.37"
}

test "a weighting gets the weights that this tab shows, and another tab's slider stays" {
  is_heard = each(false, true)
  tab = open_tab("/")
  tab.click("Save these weights")
  tab.type("Name", "Mine")
  var theirs = example_pool()
  theirs.set_weight(0, 90)
  store_pool(tab, theirs, is_heard: is_heard)
  tab.click("Save")
  expect tab.value("Weight of Gulf diesel") == "90"
  tab.click("Mine")
  expect tab.value("Weight of Gulf diesel") == if is_heard { "90" } else { "15" }
}

type Place = Int where 0 <= it <= 5
type Change = slide(Place, Weight) | use_weighting | remove_voyage(Place) | save_as_mine

// Returns each slider's weight, by its voyage's name.
fn sliders(tab: BrowserTab) -> Map<Text, Text> {
  Map.of(tab.texts(css(".controls .name")), name => (name, tab.value("Weight of {name}")))
}

test "whatever another tab has done, saving adds just the weights that were shown, or says more" (
  changes: [Change; 3],
  is_heard: Bool,
) {
  set_time_limit(120s)
  var theirs = example_pool()
  for change in changes {
    match change {
      :slide(voyage, weight) => theirs.set_weight(voyage, weight)
      :use_weighting => theirs.weights = theirs.weightings[2].weights
      :remove_voyage(voyage) => theirs.remove_voyage(voyage)
      :save_as_mine => theirs.save_weighting(9, "MINE", theirs.weights)
    }
  }

  tab = open_tab("/")
  shown_at_first = sliders(tab)
  tab.click("Save these weights")
  tab.type("Name", "Mine")
  store_pool(tab, theirs, is_heard: is_heard)
  shown = sliders(tab)
  expect is_heard or shown == shown_at_first
  was_warned = tab.has_text(css("body"), "This replaces “MINE”.")
  tab.press("enter")
  expect (was_warned or tab.has_text(css("body"), "That replaced")) == changes.has(:save_as_mine)

  var saved = json.decode<Pool>(stored_text(tab) else "")
  mine = saved.weighting_named("Mine") else panic("it was saved")
  for id, voyage in saved.voyages { expect "{mine.weights[id]}" == shown[voyage.name] }
  saved.remove_weighting(mine.id)
  theirs.remove_weighting(mine.id)
  expect saved == theirs
}
