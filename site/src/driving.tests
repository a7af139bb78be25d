// Steps and readings that the tests of several screens share.
import test_tabs { BrowserTab, css }

with test_tabs

// Returns the points on the first screen, in the fleet's order.
pub fn points_shown(tab: BrowserTab) -> Text { tab.texts(css(".score strong")).join(" ") }

pub fn set_fuel_price(tab: BrowserTab, dollars: Str) {
  tab.type("Fuel, $ a tonne", dollars)
  tab.press("enter")
}

pub fn fill_in(tab: BrowserTab, entries: [(Str, Str)]) {
  for (label, text) in entries { tab.type(label, text) }
}

// Returns the cells of each row of the tables inside an element, with bars between them.
pub fn rows_in(tab: BrowserTab, element: Str) -> List<Text> {
  width = tab.count(css("{element} thead th"))
  cells = tab.texts(css("{element} tbody tr:not([aria-hidden]) > :is(td, th)"))
  cells.chunks(width).map(row => row.filter(cell => not cell.is_blank()).join(" | "))
}
