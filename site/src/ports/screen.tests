import test_tabs { css, open_tab }
import ../driving { fill_in, rows_in }

with test_tabs

test "each port lists its limits, and how many ships it admits" {
  tab = open_tab("/ports")
  expect rows_in(tab, ".ports")[3..] == [
    "Santos | 14.5 m | 250 m | 8 of 8",
    "Porvoo Ice | 15.3 m | 280 m | 3 of 8",
    "New York | 13.0 m | 250 m | 6 of 8",
    "Lagos | 12.5 m | 210 m | 6 of 8",
    "Dublin | 10.8 m | 190 m | 3 of 8",
  ]
}

test "the harbour says why each ship fits or doesn't, and draws her keel against its bed" {
  tab = open_tab("/ports")
  tab.click("New York")
  expect tab.texts(css(".harbour small")) == [
    "1.4 m too deep", "0.1 m to spare", "2.4 m to spare", "2.4 m to spare",
    "0.8 m to spare", "Refused", "0.6 m to spare", "3.6 m to spare",
  ]
  expect tab.is_visible("13.0 m deep, 250 m long")
  expect tab.texts(css(".barred strong")) == ["Aegean Atlas", "Coral Orchid"]

  hull = tab.bounding_box(css(".harbour li:first-child .bottom"))
  water = tab.bounding_box(css(".harbour li:first-child .water"))
  expect (hull.height / water.height - 14.4 / 13.0).abs() < 0.03
}

test "dredging a port lets more ships in, and they get credit for its voyage" {
  tab = open_tab("/ports?port=7")
  tab.click("Edit Dublin")
  tab.type("Deepest draught", "12.4")
  tab.click("Save")
  expect tab.texts(css(".harbour small"))[4..7]
    == ["0.2 m to spare", "0.4 m to spare", "6 m too long"]
  tab.click("Points")

  // Jade Orchid now makes $26,576 a day on the shuttle, which is a tenth of the basket.
  expect tab.texts(css(".score small"))[4] == "$20,017 a day"
}

test "a port can be added and removed, but not while a voyage calls there" {
  tab = open_tab("/ports")
  tab.click("Edit Lagos")
  tab.click("Remove")
  expect tab.is_visible("“West Africa jet” calls there. Change or remove that voyage first.")
  tab.click("Cancel")

  tab.click("Add a port")
  fill_in(tab, [("Name", "Oulu"), ("Deepest draught", "11"), ("Greatest length", "200")])
  tab.click("Only ice-class ships may enter")
  tab.click("Save")
  expect rows_in(tab, ".ports")[8] == "Oulu Ice | 11.0 m | 200 m | 2 of 8"
  tab.click("Edit Oulu")
  tab.click("Remove")
  expect rows_in(tab, ".ports").size == 8
}
