// Renaming an owner in one tab, and where the new name then shows.
import csv
import test_tabs { BrowserTab, css, open_tab }
import ../driving {
  adjustments_due, close_period, correct, drop_file, give_ship, go_to, open_statement, owners_due,
  remove_ship, rename_owner, rows_in, ships_owners, stored_text,
}

with test_tabs

const december = "Dec 1, 2026 to Dec 31, 2026"

// Returns the payouts that the CSV of the screen's statement gives to an owner.
fn paid_in_csv(tab: BrowserTab, owner: Str) -> List<Text> {
  tab.click("Download CSV")
  text = tab.downloads().last()?.text() else panic("there's a download")
  csv.rows(text, ',').filter(row => row[2] == owner).map(row => row[6])
}

test "Fleet lists each owner, with how many ships they have" {
  tab = open_tab("/fleet")
  give_ship(tab, "Jade Orchid", "Okafor Lines")
  expect rows_in(tab, ".owners") == [
    "Kallis Maritime | 2 | Rename",
    "Halvorsen Tank | 2 | Rename",
    "Okafor Lines | 3 | Rename",
    "Lim Brothers | 1 | Rename",
  ]
}

test "every screen and the CSV use the new name, with the same colour and the same money" {
  set_time_limit(120s)
  tab = open_tab("/fleet")
  expect tab.texts(css(".ships td > .owner-3")) == ["Okafor Lines", "Okafor Lines"]
  rename_owner(tab, "Okafor Lines", "  Okafor Tankers ")
  expect tab.texts(css(".ships td > .owner-3")) == ["Okafor Tankers", "Okafor Tankers"]
  expect tab.is_focused("Rename Okafor Tankers")
  for screen in ["Fleet", "History", "Voyages", "Ports", "Compare", "Payouts", "Points"] {
    go_to(tab, screen)
    expect not tab.screen().contains("Okafor Lines")
  }

  expect tab.texts(css(".owners .owner-3 > *"))
    == ["Okafor Tankers", "$1,380,419.02", "+$87,915.04"]
  go_to(tab, "Compare")
  expect tab.texts(css(".weightings th"))[4] == "Okafor Tankers"
  go_to(tab, "Payouts")
  expect paid_in_csv(tab, "Okafor Tankers") == ["976691.85", "403727.17"]
}

test "a rename is one step to undo, and outlasts a reload and a file" {
  set_time_limit(120s)
  tab = open_tab("/fleet")
  rename_owner(tab, "Okafor Lines", "Okafor Tankers")
  tab.click("Undo")
  expect ships_owners(tab)[6..] == ["Okafor Lines", "Okafor Lines"] and tab.is_disabled("Undo")
  tab.click("Redo")
  renamed = ships_owners(tab)
  expect renamed[6..] == ["Okafor Tankers", "Okafor Tankers"]
  tab.reload()
  expect ships_owners(tab) == renamed

  for button in ["Your pool", "Save to a file", "Start empty", "Replace"] { tab.click(button) }
  expect tab.count(css(".owners")) == 0
  drop_file(tab, tab.downloads()[0].text())
  tab.click("Replace")
  expect ships_owners(tab) == renamed
}

test "a change of case is allowed, and a ship that joins is spelled the new way" {
  tab = open_tab("/fleet")
  rename_owner(tab, "Okafor Lines", "OKAFOR Lines")
  expect ships_owners(tab)[6..] == ["OKAFOR Lines", "OKAFOR Lines"]
  give_ship(tab, "Jade Orchid", "okafor lines")
  expect ships_owners(tab)[4] == "OKAFOR Lines"
  expect owners_due(tab)[3..] == ["OKAFOR Lines $2,032,548.45"]
}

test "another owner's name, a blank one or a long one keeps the form open, and changes nothing" {
  (name, reason) = each(
    ("lim  brothers", "Another owner has that name."),
    (" ", "Give a short name."),
    ("x".repeat(81), "Give a short name."),
  )

  tab = open_tab("/fleet")
  rename_owner(tab, "Okafor Lines", name)
  expect tab.texts(css("dialog .field-error")) == [reason]
  expect stored_text(tab) is none
}

test "saving the name as it is leaves nothing to undo" {
  tab = open_tab("/fleet")
  rename_owner(tab, "Okafor Lines", "Okafor Lines ")
  expect tab.count(css("dialog")) == 0 and tab.is_disabled("Undo")
}

test "the name of an owner who has left is refused, since History has their total" {
  tab = open_tab("/payouts")
  close_period(tab)
  for ship in ["Aegean Atlas", "Aegean Titan"] { remove_ship(tab, ship) }
  rename_owner(tab, "Okafor Lines", "kallis maritime")
  expect tab.has_text(css("dialog .field-error"), "still have a total in History")
}

test "a ship that's given the old name belongs to a different owner" {
  tab = open_tab("/fleet")
  rename_owner(tab, "Okafor Lines", "Abuja Tankers")
  give_ship(tab, "Jade Orchid", "Okafor Lines")
  expect owners_due(tab) == [
    "Abuja Tankers $1,380,419.02", "Halvorsen Tank $1,720,672.36", "Kallis Maritime $819,778.26",
    "Lim Brothers $289,318.38", "Okafor Lines $652,129.43",
  ]
}

test "History and adjustments use the new name, whether the rename or the close came first" {
  set_time_limit(120s)
  is_closed_first = each(false, true)
  tab = open_tab("/fleet")
  if is_closed_first { close_period(tab) }
  rename_owner(tab, "Okafor Lines", "Okafor Tankers")
  if not is_closed_first { close_period(tab) }
  go_to(tab, "History")
  expect rows_in(tab, ".year")[3..] == ["Okafor Tankers | $1,380,419.02 | $0.00 | $1,380,419.02"]

  correct(tab, december, "4,982,317.45")
  expect owners_due(tab)[3..] == ["Okafor Tankers $34,068.17"]
  expect adjustments_due(tab)[6].starts_with("Niger Star | Okafor Tankers |")
  expect paid_in_csv(tab, "Okafor Tankers") == ["0.00", "0.00", "24104.35", "9963.82"]

  open_statement(tab, december)
  as_closed = if is_closed_first { "Okafor Lines" } else { "Okafor Tankers" }
  expect rows_in(tab, ".statement")[6].starts_with("Niger Star | {as_closed} |")
  expect rows_in(tab, ".dues")[3].starts_with("{as_closed} |")
  expect paid_in_csv(tab, as_closed) == ["976691.85", "403727.17"]
}

test "the longest name leaves its button in sight on a phone, and fits its form" {
  name = "W".repeat(80)
  tab = open_tab("/fleet")
  tab.resize(360, 800)
  rename_owner(tab, "Okafor Lines", name)
  for button in tab.bounding_boxes(css(".owners td button")) {
    expect button.x + button.width < 360.0
  }

  tab.click("Rename {name}")
  expect not tab.overflows_horizontally(css("dialog"))
}
