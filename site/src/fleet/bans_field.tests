// What becomes of text that's left among the ports that refuse a ship.
import json
import test_tabs { BrowserTab, css, open_tab }
import ../driving { add_ban, go_to, lift_ban, owners_due, payout_of, store_text, stored_text }
import ../rules/example { example_pool }

with test_tabs

const bans = "Ports that refuse her, whatever her size"

fn open_with_text(ship: Str, text: Str) -> BrowserTab {
  tab = open_tab("/fleet")
  tab.click("Edit {ship}")
  tab.type(bans, text)
  tab
}

test "a port that's typed in full becomes a ban, which one Undo takes back" {
  tab = open_with_text("Niger Star", each("Lagos", " lagos "))
  if each(false, true) { tab.press("tab") }
  tab.click("Save")
  expect tab.texts(css(".ship small"))[6] == "Ice class, Refused by Lagos"
  go_to(tab, "Points")
  expect tab.texts(css(".score strong"))[6] == "137.21"
  expect payout_of(tab, "Niger Star") == "$897,491.33"
  expect owners_due(tab)[3] == "Okafor Lines $1,309,443.84"
  tab.click("Undo")
  expect payout_of(tab, "Niger Star") == "$976,691.85" and tab.is_disabled("Undo")
}

test "any other text refuses the save, until it's corrected" {
  tab = open_with_text("Niger Star", each("Lagoss", "Lag"))
  tab.click("Save")
  expect tab.has_text(css("dialog .bans"), "No port has that name.")
  expect stored_text(tab) is none
  tab.type(bans, "Lagos")
  tab.click("Save")
  expect payout_of(tab, "Niger Star") == "$897,491.33"
}

test "blank text is ignored" {
  tab = open_with_text("Niger Star", each("   ", "\u{a0}\u{200b}"))
  tab.click("Save")
  expect tab.count(css("dialog")) == 0 and tab.is_disabled("Undo")
}

test "a port that already refuses her does so once" {
  tab = open_with_text("Coral Orchid", "New York")
  tab.click("Save")
  expect tab.count(css("dialog")) == 0 and tab.is_disabled("Undo")
  expect tab.texts(css(".ship small"))[5] == "Refused by New York"
  expect payout_of(tab, "Coral Orchid") == "$289,318.38"
}

test "the text counts beside the bans that were picked or lifted" {
  tab = open_with_text("Coral Orchid", "Sant")
  tab.click("Save")
  add_ban(tab, "Santos")
  tab.type(bans, "Lagos")
  lift_ban(tab, "New York")
  expect tab.value(bans) == "Lagos"
  tab.click("Save")
  expect tab.texts(css(".ship small"))[5] == "Refused by Santos, Refused by Lagos"
}

test "the text is read against what another tab has saved, whether or not this one has heard" {
  tab = open_with_text("Coral Orchid", "Lagos")
  theirs = json.encode(example_pool())
    .replace(`"Lagos"`, `"Apapa"`)
    .replace(`"banned_from":[5]`, `"banned_from":[3]`)
  store_text(tab, theirs, is_heard: each(false, true))
  tab.click("Save")
  expect tab.has_text(css("dialog .bans"), "No port has that name.")
  tab.type(bans, "New York")
  tab.click("Save")
  expect tab.texts(css(".ship small"))[5] == "Refused by Santos, Refused by New York"
}
