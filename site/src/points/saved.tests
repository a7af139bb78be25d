import json
import test_tabs { BrowserTab, css, open_tab }
import ../rules/example { example_pool }

with test_tabs

fn in_use(tab: BrowserTab) -> List<Text> { tab.texts(css(".chips [aria-pressed=true]")) }

test "each owner's payout is shown with the gain over the benchmark" {
  tab = open_tab("/")
  expect tab.texts(css(".owners dt"))
    == ["Kallis Maritime", "Halvorsen Tank", "Lim Brothers", "Okafor Lines"]
  expect tab.texts(css(".paid")) == ["$819,778.26", "$1,720,672.36", "$941,447.81", "$1,380,419.02"]
  expect tab.texts(css(".gain")) == ["−$168,838.56", "+$296,396.86", "−$215,473.34", "+$87,915.04"]

  tab.click("Long-haul boom")
  expect in_use(tab) == ["Long-haul boom"]
  expect tab.texts(css(".gain")) == ["+$553,815.15", "−$441,206.11", "+$104,386.54", "−$216,995.58"]
  tab.type("Compared with", "Long-haul boom")
  expect tab.texts(css(".gain")).all(gain => gain == "No change")
}

test "weights are saved under a name, and come back" {
  tab = open_tab("/")
  tab.type("Weight of Gulf diesel", "99")
  expect in_use(tab).is_empty()
  tab.click("Save these weights")
  tab.click("Save")
  expect tab.is_visible("Give a short name.")
  tab.type("Name", "Gulf rush")
  tab.click("Save")
  expect in_use(tab) == ["Gulf rush"]

  tab.click("Pool agreement")
  expect tab.value("Weight of Gulf diesel") == "20"
  tab.click("Gulf rush")
  expect tab.value("Weight of Gulf diesel") == "99"
}

test "a name that's in use is replaced only after a warning" {
  tab = open_tab("/")
  tab.type("Weight of Gulf diesel", "99")
  tab.click("Save these weights")
  tab.type("Name", "hard winter ")
  expect tab.is_visible("This replaces “Hard winter”.")
  tab.click("Replace")
  expect tab.texts(css(".chips [aria-pressed]"))
    == ["Pool agreement", "Long-haul boom", "hard winter"]
}

test "with no weight on any voyage, the page says that days alone decide" {
  tab = open_tab("/")
  expect tab.count(css(".alert")) == 0
  for voyage in tab.texts(css(".controls .name")) { tab.type("Weight of {voyage}", "0") }
  expect tab.has_text(css(".alert"), "shared by days in service alone")

  // Kallis has 50 of the fleet's 229 days.
  expect tab.texts(css(".paid"))[0] == "$1,061,641.37"
}

test "a weighting gets the weights that this tab shows, and another tab's slider stays" {
  is_heard = each(false, true)
  tab = open_tab("/")
  tab.click("Save these weights")
  tab.type("Name", "Mine")
  var theirs = example_pool()
  theirs.set_weight(0, 90)
  tab.store(:local, "tanker-pool", json.encode(theirs), is_heard: is_heard)
  tab.click("Save")
  expect tab.value("Weight of Gulf diesel") == "90"
  tab.click("Mine")
  expect tab.value("Weight of Gulf diesel") == if is_heard { "90" } else { "15" }
}
