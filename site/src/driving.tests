// Steps and readings that the tests of several screens share.
import test_tabs { BrowserTab, css }

with test_tabs

// Returns the points on the first screen, in the fleet's order.
pub fn points_shown(tab: BrowserTab) -> Text { tab.texts(css(".score strong")).join(" ") }

pub fn set_fuel_price(tab: BrowserTab, dollars: Str) {
  tab.type("Fuel, $ a tonne", dollars)
  tab.press("enter")
}
