// The expected figures were worked out apart from this program, in exact fractions.
import test_tabs { css, open_tab }
import ../driving { points_shown, set_fuel_price }

with test_tabs

test "each ship shows her points and her daily profit, and sisters share a rank" {
  tab = open_tab("/")
  expect tab.texts(css(".who strong")) == [
    "Aegean Atlas", "Aegean Titan", "Arctic Tern", "Sooty Tern", "Jade Orchid", "Coral Orchid",
    "Niger Star", "Little Egret",
  ]
  expect tab.texts(css(".score strong"))
    == ["73.79", "84.38", "140.80", "140.80", "99.84", "49.04", "149.53", "61.81"]
  expect tab.texts(css(".rank")) == ["6", "5", "2", "2", "4", "8", "1", "7"]
  expect tab.texts(css(".lane:first-child .score small")) == ["$12,830 a day"]
}

test "a wake is as long as the points, and is divided by voyage" {
  tab = open_tab("/")
  atlas = tab.bounding_box(css(".lane:nth-child(1) .wake"))
  niger = tab.bounding_box(css(".lane:nth-child(7) .wake"))
  expect (atlas.width / niger.width - 73.79 / 149.53).abs() < 0.005
  expect niger.y < atlas.y
  expect ((tab.bounding_box(css(".average")).x - niger.x) / niger.width - 100.0 / 149.53).abs()
    < 0.005

  // Her two voyages have 15% each, and make $48,813 and $36,719 a day.
  gulf = css(".lane:nth-child(1) .wake .voyage-0")
  expect tab.attribute(gulf, "data-tip") == "Gulf diesel adds $7,322 a day"
  expect (tab.bounding_box(gulf).width / atlas.width - 7322.0 / 12_830.0).abs() < 0.005
}

test "the sliders set the shares of the basket, and the points follow" {
  tab = open_tab("/")
  tab.type("Weight of Baltic winter", "0")
  expect tab.texts(css(".share")) == ["21.4%", "21.4%", "28.6%", "14.3%", "0%", "14.3%"]
  expect points_shown(tab) == "93.63 107.07 108.77 108.77 126.68 62.22 114.42 78.43"
  tab.reload()
  expect points_shown(tab) == "93.63 107.07 108.77 108.77 126.68 62.22 114.42 78.43"
}

test "dear fuel favours the thrifty, and a price that's out of range is turned down" {
  tab = open_tab("/")
  set_fuel_price(tab, "1000")
  expect points_shown(tab) == "63.68 57.75 163.38 163.38 111.03 37.13 134.89 68.75"
  set_fuel_price(tab, "5")
  expect tab.is_visible("Fuel can cost from $100 to $2,000 a tonne.")
  expect tab.value("Fuel, $ a tonne") == "1000"
  tab.type("Slide the fuel price", "777")
  expect tab.value("Fuel, $ a tonne") == "777"
}

test "pointing at a slider picks out its voyage, until the screen is left" {
  tab = open_tab("/")
  tab.hover("Weight of Baltic winter")
  expect tab.count(css(".faded")) == 40 and tab.count(css(".faded.voyage-4")) == 0
  tab.press_in("Fleet", "enter")
  tab.back()
  expect tab.count(css(".lane")) == 8 and tab.count(css(".faded")) == 0
}
