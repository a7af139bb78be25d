import test_tabs { css, open_tab }
import ../driving { set_fuel_price }

with test_tabs

const box = "Fuel, $ a tonne"
const allowed = "Fuel is in whole dollars from $100 to $2,000 a tonne."

test "a price with cents is turned down, and the price in use comes back" {
  tab = open_tab("/")
  set_fuel_price(tab, "612.50")
  expect tab.value(box) == "620" and tab.is_visible(allowed) and tab.is_disabled("Undo")
}
