import test_tabs { BrowserTab, css, open_tab, role }
import ../driving { fill_in, fill_in_ship, points_shown, rows_in }

with test_tabs

fn enter_new_ship(tab: BrowserTab) {
  tab.click("Add a ship")
  fill_in_ship(tab, " Storm Petrel ", "lim brothers")
}

test "each ship is listed with her particulars, and how many voyages she can make" {
  tab = open_tab("/fleet")
  rows = rows_in(tab, ".ships")
  expect rows.size == 8
  expect rows[0]
    == "Aegean Atlas | Kallis Maritime | 90,000 | 14.5 | 52.0 | 8.0 | 14.4 | 244 | 2 of 6"
  expect tab.texts(css(".ship small"))
    == ["", "", "Ice class", "Ice class", "", "Refused by New York", "Ice class", ""]
}

test "a new ship joins her owner, however that's capitalised" {
  tab = open_tab("/fleet")
  enter_new_ship(tab)
  tab.click("Save")
  expect rows_in(tab, ".ships")[8]
    == "Storm Petrel | Lim Brothers | 40,000 | 13.5 | 19.0 | 4.5 | 11.0 | 182 | 4 of 6"
}

test "a slip keeps the form open, says what's wrong and changes nothing" {
  tab = open_tab("/fleet")
  enter_new_ship(tab)
  tab.type("Speed", "135")
  tab.click("Save")
  expect tab.is_visible("Enter 5 to 25 knots.")
  fill_in(tab, [("Speed", "13"), ("Name", "little egret")])
  tab.click("Save")
  expect tab.is_visible("That name is already in use.")
  tab.click("Cancel")
  expect tab.is_disabled("Undo")
  tab.click("Add a ship")
  expect tab.value("Speed") == "" and tab.value("Owner") == ""
}

test "saving a ship untouched keeps her ice class and her bans" {
  tab = open_tab("/fleet")
  for name in ["Coral Orchid", "Arctic Tern"] {
    tab.click("Edit {name}")
    tab.click("Save")
  }

  expect tab.count(css("dialog")) == 0 and tab.is_disabled("Undo")
}

test "a sister gets the same points, whoever owns her" {
  tab = open_tab("/fleet")
  tab.click("Add a sister to Coral Orchid")
  tab.type("Owner", "Newcomer")
  tab.click("Save")
  tab.click("Points")
  points = tab.texts(css(".score strong"))
  expect points.size == 9 and points[8] == points[5]
  expect tab.texts(css(".owners dt"))[4] == "Newcomer"
}

test "a ban by a port that has been removed doesn't set a ship apart from her sister" {
  tab = open_tab("/ports")
  tab.click("Add a port")
  fill_in(tab, [("Name", "Oulu"), ("Deepest draught", "11"), ("Greatest length", "200")])
  tab.click("Save")
  tab.click("Fleet")
  tab.click("Edit Sooty Tern")
  tab.type("Ports that refuse her, whatever her size", "oul")
  tab.click(role(:option, "Oulu"))
  tab.click("Save")
  expect tab.texts(css(".ship small"))[2..4] == ["Ice class", "Ice class, Refused by Oulu"]

  tab.click("Ports")
  tab.click("Edit Oulu")
  tab.click("Remove")
  tab.click("Fleet")
  expect tab.texts(css(".ship small"))[2..4] == ["Ice class", "Ice class"]
  tab.click("Points")
  expect tab.texts(css(".score strong"))[2..4] == ["140.80", "140.80"]
}

test "a ban takes a voyage out of a ship's rating" {
  tab = open_tab("/fleet")
  tab.click("Edit Aegean Atlas")
  tab.type("Ports that refuse her, whatever her size", "san")
  tab.click(role(:option, "Santos"))
  tab.click("Save")
  tab.click("Points")
  expect tab.texts(css(".score small"))[0] == "$7,322 a day"
}

test "a removed ship comes back with Undo, and so do her days out of service" {
  tab = open_tab("/")
  (points, payouts) = (points_shown(tab), tab.texts(css(".paid")))
  tab.click("Fleet")
  tab.click("Edit Aegean Titan")
  tab.click("Remove")
  expect rows_in(tab, ".ships").size == 7
  tab.click("Undo")
  tab.click("Points")
  expect points_shown(tab) == points and tab.texts(css(".paid")) == payouts
}

test "a form that's left open doesn't undo another tab's change to the same ship" {
  first = open_tab("/fleet")
  second = open_tab("/fleet")
  first.click("Edit Aegean Atlas")
  first.type("Speed", "12")
  second.click("Edit Aegean Atlas")
  second.type("Length", "250")
  second.click("Save")
  first.click("Save")
  expect rows_in(second, ".ships")[0]
    == "Aegean Atlas | Kallis Maritime | 90,000 | 12.0 | 52.0 | 8.0 | 14.4 | 250 | 2 of 6"
}

test "a blank form asks for each thing that's missing" {
  tab = open_tab("/fleet")
  tab.click("Add a ship")
  tab.click("Save")
  expect tab.count(css("dialog .field-error")) == 8
}

test "a form that's left open doesn't bring back a ship that another tab has removed" {
  first = open_tab("/fleet")
  second = open_tab("/fleet")
  first.click("Edit Aegean Titan")
  first.type("Speed", "12")
  second.click("Edit Aegean Titan")
  second.click("Remove")
  first.click("Save")
  expect rows_in(second, ".ships").size == 7
  expect first.texts(css("dialog h2")) == ["Add a ship"] and first.value("Speed") == "12"
}

test "Escape leaves a half-filled form, and a double click on Save adds one ship" {
  tab = open_tab("/fleet")
  tab.click("Add a ship")
  tab.type("Name", "Half done")
  tab.press("escape")
  expect tab.count(css("dialog")) == 0 and tab.is_disabled("Undo")
  enter_new_ship(tab)
  tab.double_click("Save")
  expect rows_in(tab, ".ships").size == 9
}

test "a doubled or a no-break space makes neither a new ship nor a new owner" {
  tab = open_tab("/fleet")
  enter_new_ship(tab)
  fill_in(tab, [("Name", "Niger  Star"), ("Owner", "Lim\u{a0}Brothers")])
  tab.click("Save")
  expect tab.is_visible("That name is already in use.")
  tab.type("Name", "Storm Petrel")
  tab.click("Save")
  tab.click("Points")
  expect tab.texts(css(".owners dt"))
    == ["Kallis Maritime", "Halvorsen Tank", "Lim Brothers", "Okafor Lines"]
}

test "a bad draught's message is under it, and the length stays beside it" {
  tab = open_tab("/fleet")
  tab.click("Edit Niger Star")
  tab.type("Laden draught", "99")
  tab.click("Save")
  (draught, length) = (tab.bounding_box("Laden draught"), tab.bounding_box("Length"))
  message = tab.bounding_box(css(".field-error", text: "Enter 2 to 35 metres."))
  expect length.y == draught.y and length.x > message.x + message.width
  expect message.y >= draught.y + draught.height
  expect tab.attribute("Laden draught", "aria-invalid") == "true"
}

test "a name has room for 80 Latin letters or 40 Greek ones, and a sister's is cut to fit" {
  (letter, most, offered) = each(("W", 80, 70), ("Α", 40, 35))
  tab = open_tab("/fleet")
  tab.click("Edit Niger Star")
  tab.type("Name", letter.repeat(most + 1))
  tab.click("Save")
  expect tab.texts(css("dialog .field-error")) == ["Give a short name."]
  tab.type("Name", letter.repeat(most))
  tab.click("Save")
  tab.click("Add a sister to {letter.repeat(most)}")
  expect tab.value("Name") == "{letter.repeat(offered)} II"
}
