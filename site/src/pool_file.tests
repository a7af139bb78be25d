import test_tabs { BrowserTab, css, open_tab, role }
import ./crowd { with_history }
import ./driving {
  adjustments_due, close_period, correct, drop_file, enter_earnings, figures_of, fill_in,
  fill_in_ship, go_to, payout_of, points_shown, remove_ship, rename_owner, rows_in, save_to_file,
  store_text, stored_text,
}

with test_tabs

fn start_empty(tab: BrowserTab) {
  tab.click("Your pool")
  tab.click("Start empty")
  tab.click("Replace")
}

test "a pool that's saved to a file opens in another browser" {
  tab = open_tab("/")
  tab.type("Weight of Gulf diesel", "90")
  tab.click("Your pool")
  tab.click("Save to a file")

  other = open_tab("/", browser: "owner")
  expect points_shown(other) != points_shown(tab)
  drop_file(other, tab.downloads()[0].text())
  other.click("Replace")
  expect points_shown(other) == points_shown(tab)
}

test "a file that isn't a pool changes nothing" {
  tab = open_tab("/")
  drop_file(tab, `{"ships": []}`)
  expect tab.is_visible("That file isn’t a pool that this page saved, so nothing has changed.")
  expect tab.is_disabled("Undo")
}

test "a file whose names clash changes nothing, and the page says which they are" {
  (from, to, fault) = each(
    ("Little Egret", "Niger Star", "has two ships named “Niger Star”"),
    (
      "Lim Brothers",
      "KALLIS MARITIME",
      "spells an owner both “Kallis Maritime” and “KALLIS MARITIME”",
    ),
  )

  tab = open_tab("/")
  drop_file(tab, json.encode(example_pool()).replace(from, to))
  expect tab.is_visible("That file {fault}, so nothing has changed.")
  expect tab.is_disabled("Undo")
}

test "a file with a misspelled field changes nothing, and the page names the field" {
  (from, to, value) = each(
    ("banned_from", "baned_from", "[5]"),
    ("has_ice", "has_ise", "true"),
    ("is_ice_class", "ice_class", "true"),
  )

  tab = open_tab("/")
  drop_file(tab, json.encode(example_pool()).replace("{from}\":{value}", "{to}\":{value}"))
  expect tab.is_visible(
    "That file has a field that this page doesn’t know, “{to}”, so nothing has changed."
  )
  expect not tab.is_visible(role(:button, "Replace")) and stored_text(tab) is none
}

test "a file whose periods overlap or whose statements don't add up changes nothing" {
  (from, to, fault) = each(
    (
      "2027-01-01",
      "2026-12-31",
      "has periods that overlap or are out of order, Dec 1, 2026 to Dec 31, 2026 and Dec 31, 2026 to Jan 31, 2027",
    ),
    (
      "976691.85",
      "976691.86",
      "has a statement that doesn’t add up, for Dec 1, 2026 to Dec 31, 2026",
    ),
  )

  tab = open_tab("/")
  drop_file(tab, json.encode(with_history(example_pool(), 1)).replace(from, to))
  expect tab.is_visible("That file {fault}, so nothing has changed.")
  expect tab.is_disabled("Undo")
}

test "days that are kept for a ship in the fleet, or renames that join owners, are refused" {
  (field, value, fault) = each(
    ("kept_days", "[[1,31]]", "keeps days for “Aegean Titan”, who is still in the fleet"),
    (
      "renamed",
      `[{"from":"Okafor Lines","to":"Lim Brothers"}]`,
      "has renames that make “Lim Brothers” and “Okafor Lines” into one owner",
    ),
    (
      "renamed",
      `[{"from":"Okafor Lines","to":"lim  brothers"}]`,
      "has renames that make “Lim Brothers” and “Okafor Lines” into one owner",
    ),
  )

  tab = open_tab("/")
  close_period(tab)
  saved = save_to_file(tab)
  edited = saved.replace("\"{field}\":[]", "\"{field}\":{value}")
  drop_file(tab, edited)
  expect tab.is_visible("That file {fault}, so nothing has changed.")
  expect stored_text(tab) == saved

  store_text(tab, edited)
  tab.reload()
  expect tab.has_text(css(".unread"), "can’t be read, so this is the example")
  tab.click("Download the text")
  expect tab.downloads()[1].text() == edited
}

// Each has the text to replace, what to put there, and what the page says of that.
const faults_in_order: List<(Text, Text, Text)> = [
  (`"has_ice":true`, `"has_ise":true`, "has a field that this page doesn’t know, “has_ise”"),
  (`"Dublin"`, `"LAGOS"`, "has two ports named “LAGOS”"),
  (
    "2027-01-01",
    "2026-12-31",
    "has periods that overlap or are out of order, Dec 1, 2026 to Dec 31, 2026 and Dec 31, 2026 to Jan 31, 2027",
  ),
  (
    `"renamed":[]`,
    `"renamed":[{"from":"Okafor Lines","to":"Lim Brothers"}]`,
    "has renames that make “Lim Brothers” and “Okafor Lines” into one owner",
  ),
  (
    `"kept_days":[]`,
    `"kept_days":[[1,31]]`,
    "keeps days for “Aegean Titan”, who is still in the fleet",
  ),
  (
    "976691.85",
    "976691.86",
    "has a statement that doesn’t add up, for Dec 1, 2026 to Dec 31, 2026",
  ),
]

test "a file with several faults is refused for each in turn, and opens once it has none" {
  set_time_limit(120s)
  tab = open_tab("/")
  close_period(tab)
  saved = save_to_file(tab)
  other = open_tab("/", browser: "other")
  for first, (_, _, fault) in faults_in_order {
    var text = copy saved
    for (from, to, _) in faults_in_order[first..] { text = text.replace(from, to) }
    drop_file(other, text)
    expect other.is_visible("That file {fault}, so nothing has changed.")
    other.reload()
  }

  drop_file(other, saved)
  other.click("Replace")
  expect stored_text(other) == stored_text(tab)
}

test "a repeated key refuses a file, though any other fault is named first" {
  (payout, fault) = each(
    ("976691.85", "isn’t a pool that this page saved"),
    ("976691.86", "has a statement that doesn’t add up, for Dec 1, 2026 to Dec 31, 2026"),
  )

  tab = open_tab("/")
  text = json.encode(with_history(example_pool(), 1)).replace("976691.85", payout)
  drop_file(tab, text.replace(`"renames"`, `"x":1,"x":1,"renames"`))
  expect tab.is_visible("That file {fault}, so nothing has changed.")
}

test "an earlier version's pool in the browser is mended, unless its ship can't have returned" {
  set_time_limit(120s)
  tab = open_tab("/")
  close_period(tab)
  text = (stored_text(tab) else "")
    .replace(`,"returned":[]`, "")
    .replace(`"Dublin"`, `"LAGOS"`)
    .replace(`"has_ice":true`, `"has_ice":true,"note":1`)
  store_text(tab, text.replace(`"kept_days":[]`, `"kept_days":[[7,31]]`))
  tab.reload()
  expect tab.count(css(".alert")) == 0 and adjustments_due(tab).is_empty()
  go_to(tab, "Ports")
  expect tab.is_visible("Edit LAGOS (2)") and not tab.is_visible("Edit Dublin")
  go_to(tab, "History")
  expect rows_in(tab, ".year")[3] == "Okafor Lines | $1,380,419.02 | $0.00 | $1,380,419.02"

  store_text(tab, text.replace(`"kept_days":[]`, `"kept_days":[[1,19]]`))
  tab.reload()
  expect tab.has_text(css(".unread"), "can’t be read, so this is the example")
}

fn reopen_from_file(tab: BrowserTab) {
  saved = save_to_file(tab)
  start_empty(tab)
  drop_file(tab, saved)
  tab.click("Replace")
}

test "a file opens if a ship has left, and two owners have swapped names" {
  tab = open_tab("/")
  close_period(tab)
  remove_ship(tab, "Aegean Titan")
  rename_owner(tab, "Okafor Lines", "Spare")
  rename_owner(tab, "Lim Brothers", "Okafor Lines")
  rename_owner(tab, "Spare", "Lim Brothers")
  reopen_from_file(tab)
  expect adjustments_due(tab).is_empty()
  go_to(tab, "History")
  expect rows_in(tab, ".year")[1..] == [
    "Kallis Maritime | $819,778.26 | $0.00 | $819,778.26",
    "Lim Brothers | $1,380,419.02 | $0.00 | $1,380,419.02",
    "Okafor Lines | $941,447.81 | $0.00 | $941,447.81",
  ]
}

test "a file opens if a ship was entered again, in a form that was open when she was removed" {
  set_time_limit(120s)
  (tab, other) = (open_tab("/fleet"), open_tab("/"))
  tab.click("Edit Aegean Titan")
  close_period(other)
  remove_ship(other, "Aegean Titan")
  fill_in_ship(
    tab,
    "Aegean Titan",
    "Kallis Maritime",
    capacity: "68,000",
    speed: "14.5",
    at_sea: "47",
    in_port: "7",
    draught: "12.9",
    length: "228",
  )
  tab.click("Save")
  reopen_from_file(tab)
  expect rows_in(tab, ".ships").size == 8 and adjustments_due(tab).is_empty()

  // Her dry dock went with her, but December keeps the days that she had.
  correct(tab, "Dec 1, 2026 to Dec 31, 2026", "4,982,317.45")
  enter_earnings(tab, "5,000,000")
  tab.reload()
  expect adjustments_due(tab)[1].ends_with("| 19 of 31 | $8,336.78")
  expect not tab.has_text(css(".spells"), "Dry dock") and tab.has_text(css(".spells"), "cleaning")
  expect figures_of(tab, "Aegean Titan").starts_with("31 of 31 |")
  expect payout_of(tab, "Aegean Titan") == "$527,381.59"
}

test "a file may leave out a ship's bans" {
  tab = open_tab("/")
  drop_file(tab, json.encode(example_pool()).replace(`,"banned_from":[5]`, ""))
  tab.click("Replace")
  expect payout_of(tab, "Coral Orchid") == "$467,328.78"
}

test "a pool in the browser still opens if it has an unknown field" {
  tab = open_tab("/")
  store_text(tab, json.encode(example_pool()).replace("banned_from", "baned_from"))
  tab.reload()
  expect tab.count(css(".alert")) == 0 and payout_of(tab, "Coral Orchid") == "$467,328.78"
}

test "a file that an earlier version saved with names that look alike is mended, and not refused" {
  tab = open_tab("/")
  text = json.encode(example_pool()).replace("Little Egret", "Niger  Star")
  drop_file(tab, text.replace("Lim Brothers", "Kallis\u{a0}Maritime"))
  tab.click("Replace")
  expect tab.texts(css(".who strong"))[6..] == ["Niger Star", "Niger Star (2)"]
  expect tab.texts(css(".paid")) == ["$1,761,226.07", "$1,720,672.36", "$1,380,419.02"]
}

test "a pool with clashing names that the browser already has is mended, and not lost" {
  tab = open_tab("/")
  text = json.encode(example_pool()).replace("Little Egret", "Niger Star")
  store_text(tab, text.replace("Lim Brothers", "KALLIS MARITIME"))
  tab.reload()
  expect tab.count(css(".alert")) == 0
  expect tab.texts(css(".who strong"))[6..] == ["Niger Star", "Niger Star (2)"]
  expect tab.texts(css(".paid")) == ["$1,761,226.07", "$1,720,672.36", "$1,380,419.02"]
}

test "the pool is replaced only after a yes, and that can be undone" {
  tab = open_tab("/")
  before = points_shown(tab)
  tab.click("start your own pool")
  tab.click("Start empty")
  tab.click("Cancel")
  expect points_shown(tab) == before
  tab.click("Start empty")
  tab.click("Replace")
  expect tab.is_visible("Set up your pool")
  tab.click("Undo")
  expect points_shown(tab) == before
}

test "each screen of an empty pool says what's missing" {
  tab = open_tab("/")
  start_empty(tab)
  for (screen, words) in [
    ("Compare", "It takes two ships to compare"),
    ("Payouts", "No ship has joined the pool yet."),
    ("Fleet", "No ship has joined the pool yet."),
    ("Voyages", "A voyage runs between two ports"),
    ("Ports", "Add the ports that your voyages call at."),
  ] {
    tab.click(css("nav a", text: screen))
    expect tab.has_text(css("main"), words)
  }
}

test "a pool is built from nothing" {
  tab = open_tab("/")
  start_empty(tab)
  tab.click("Enter the ships")
  tab.click("Add a ship")
  fill_in_ship(
    tab,
    "Auk",
    "Ann",
    capacity: "30000",
    speed: "12.5",
    at_sea: "20",
    in_port: "5",
    draught: "10",
    length: "180",
  )
  tab.click("Save")
  tab.click("Ports")
  tab.click("Add a port")
  fill_in(tab, [("Name", "Leith"), ("Deepest draught", "10"), ("Greatest length", "180")])
  tab.click("Save")
  tab.click("Voyages")
  tab.click("Add a voyage")
  fill_in(tab, [
    ("Name", "Round"),
    ("Load at", "Leith"),
    ("Discharge at", "Leith"),
    ("Distance, one way", "2400"),
    ("Time in both ports", "4"),
    ("Cargo on offer", "50000"),
    ("Freight rate", "20"),
    ("Port and canal dues", "30000"),
  ])
  tab.click("Save")
  tab.click("Points")

  // That's $600,000 less $30,000 and 340 tonnes at $600, over 20 days.
  expect tab.texts(css(".score > *")) == ["100.00", "$18,300 a day"]
}

test "the page says so if the saved pool can't be read" {
  tab = open_tab("/")
  expect tab.count(css(".alert")) == 0
  store_text(tab, "damaged")
  tab.reload()
  expect tab.has_text(css(".alert"), "can’t be read, so this is the example")
}
