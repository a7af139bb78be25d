import test_tabs { css, open_tab }
import ../driving { set_fuel_price }

with test_tabs

const box = "Fuel, $ a tonne"
const allowed = "Fuel is in whole dollars from $100 to $2,000 a tonne."

test "a price with cents is turned down, and the price in use comes back" {
  tab = open_tab("/")
  set_fuel_price(tab, "612.50")
  expect tab.value(box) == "620" and tab.is_visible(allowed) and tab.is_disabled("Undo")
}

test "whatever is typed as a price, the box ends by showing the one in use" {
  (typed, in_use) = each(
    ("100", "100"),
    ("2000", "2000"),
    (" 1,250 ", "1250"),
    ("99", ""),
    ("2001", ""),
    ("-700", ""),
    ("700.5", ""),
    ("12,50", ""),
    ("dear", ""),
    ("", ""),
    ("99999999999999999999", ""),
  )

  key = each("enter", "tab")
  tab = open_tab("/")
  for _ in 0..2 {
    tab.type(box, typed)
    tab.press(key)
    expect tab.value("Slide the fuel price") == if in_use == "" { "620" } else { in_use }
    expect tab.value(box).trim().replace(",", "") == tab.value("Slide the fuel price")
    expect tab.has_text(css("body"), "from $100 to $2,000 a tonne.") == (in_use == "")
    expect tab.count(css(".field-error, #notices *")) == 0
  }
}
