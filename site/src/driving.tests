// Steps and readings that the tests of several screens share.
import json
import test_tabs { BrowserTab, css, role }
import ./rules/pool { Pool }

with test_tabs

// It's spelled out apart from the page's own, so that a change there can't strand saved pools.
pub const stored_key = "tanker-pool"

// Returns what the browser has saved as the pool.
pub fn stored_text(tab: BrowserTab) -> Text? { tab.stored(:local, stored_key) }

// The page takes this for another tab's save. Unless it `is_heard`, the page finds out only when it
// next saves.
pub fn store_text(tab: BrowserTab, text: Str?, is_heard: Bool = true) {
  tab.store(:local, stored_key, text, is_heard: is_heard)
}

pub fn store_pool(tab: BrowserTab, pool: Pool, is_heard: Bool = true) {
  store_text(tab, json.encode(pool), is_heard: is_heard)
}

pub fn expect_stored(tab: BrowserTab, pool: Pool) { expect stored_text(tab) == json.encode(pool) }

// Returns the points on the first screen, in the fleet's order.
pub fn points_shown(tab: BrowserTab) -> Text { tab.texts(css(".score strong")).join(" ") }

pub fn set_fuel_price(tab: BrowserTab, dollars: Str) {
  tab.type("Fuel, $ a tonne", dollars)
  tab.press("enter")
}

pub fn fill_in(tab: BrowserTab, entries: [(Str, Str)]) {
  for (label, text) in entries { tab.type(label, text) }
}

// Returns the cells of each row of the tables inside an element, with bars between them.
pub fn rows_in(tab: BrowserTab, element: Str) -> List<Text> {
  width = tab.count(css("{element} thead th"))
  cells = tab.texts(css("{element} tbody tr:not([aria-hidden]) > :is(td, th)"))
  cells.chunks(width).map(row => row.filter(cell => not cell.is_blank()).join(" | "))
}

pub fn go_to(tab: BrowserTab, screen: Str) { tab.click(css("nav a", text: screen)) }

// Returns her days, points, point-days and payout, and leaves the tab on Payouts.
pub fn figures_of(tab: BrowserTab, ship: Str) -> Text {
  go_to(tab, "Payouts")
  cells = tab.texts(css(".ledger :is(td, th)"))
  at = cells.find_where(cell => cell == ship) else panic("the ship has a row")
  cells[at + 1..at + 5].join(" | ")
}

pub fn payout_of(tab: BrowserTab, ship: Str) -> Text {
  figures_of(tab, ship).split_text(" | ").list()[3]
}

pub fn enter_earnings(tab: BrowserTab, dollars: Str) {
  go_to(tab, "Payouts")
  tab.click("Enter earnings")
  tab.type("The pool’s net earnings", dollars)
  tab.click("Save")
}

pub fn enter_dates(tab: BrowserTab, first: Str, last: Str) {
  go_to(tab, "Payouts")
  tab.click("Enter earnings")
  fill_in(tab, [("First day", first), ("Last day", last)])
  tab.click("Save")
}

// The tab has to be on Payouts.
pub fn take_out(tab: BrowserTab, ship: Str, first: Str, last: Str) {
  tab.click("Take {ship} out of service")
  fill_in(tab, [("First day out", first), ("Last day out", last)])
  tab.click("Save")
}

pub fn close_period(tab: BrowserTab) {
  go_to(tab, "Payouts")
  tab.click("Close period")
  tab.click("Close the period")
}

// Returns the open period's earnings and dates.
pub fn open_period(tab: BrowserTab) -> Text {
  go_to(tab, "Payouts")
  tab.texts(css(".stats dd"))[..2].join(" for ")
}

pub fn adjustments_due(tab: BrowserTab) -> List<Text> {
  go_to(tab, "Payouts")
  if tab.is_visible("No adjustment is due.") { [] } else { rows_in(tab, ".adjustments") }
}

pub type Figure = share | adjustments | total

// Returns each owner's name with one of their figures, in the order of their names.
pub fn owners_due(tab: BrowserTab, figure: Figure = :total) -> List<Text> {
  go_to(tab, "Payouts")
  rows_in(tab, ".dues").map(row => {
    cells = row.split_text(" | ").list()
    "{cells[0]} {cells[1 + Int(figure)]}"
  })
}

pub fn closed_periods(tab: BrowserTab) -> List<Text> {
  go_to(tab, "History")
  tab.texts(css(".periods a"))
}

// Leaves the tab on that period's statement.
pub fn open_statement(tab: BrowserTab, period: Str) {
  go_to(tab, "History")
  tab.click(period)
}

pub fn remove_ship(tab: BrowserTab, name: Str) {
  go_to(tab, "Fleet")
  tab.click("Edit {name}")
  tab.click("Remove")
}

pub fn rename_owner(tab: BrowserTab, from: Str, to: Str) {
  go_to(tab, "Fleet")
  tab.click("Rename {from}")
  tab.type("Name", to)
  tab.click("Save")
}

pub fn give_ship(tab: BrowserTab, ship: Str, owner: Str) {
  go_to(tab, "Fleet")
  tab.click("Edit {ship}")
  tab.type("Owner", owner)
  tab.click("Save")
}

// Returns each ship's owner, in the fleet's order.
pub fn ships_owners(tab: BrowserTab) -> List<Text> {
  go_to(tab, "Fleet")
  tab.texts(css(".ships tbody tr > :nth-child(2)"))
}

pub fn correct(tab: BrowserTab, period: Str, dollars: Str) {
  open_statement(tab, period)
  tab.click("Correct earnings")
  tab.type("The pool’s net earnings", dollars)
  tab.click("Save")
}

// Returns the file's text.
pub fn save_to_file(tab: BrowserTab) -> Text {
  tab.click("Your pool")
  tab.click("Save to a file")
  tab.click("Close")
  tab.downloads().last()?.text() else panic("there's a download")
}

pub fn drop_file(tab: BrowserTab, text: Str) {
  tab.click("Your pool")
  tab.add_file("pool.json", "application/json", text.bytes)
  tab.drop_files(css(".drop-zone"), ["pool.json"])
}

// Saves the open form after another tab has saved `theirs`, both with this tab hearing of that and
// without. Saving again is refused too, though by then it has heard.
pub fn expect_refusal(tab: BrowserTab, theirs: Pool, reason: Str) {
  store_pool(tab, theirs, is_heard: each(false, true))
  for _ in 0..2 {
    tab.click("Save")
    expect tab.has_text(css("dialog"), reason)
    expect_stored(tab, theirs)
  }
}

// These need a ship's form to be open.
pub fn fill_in_ship(
  tab: BrowserTab,
  name: Str,
  owner: Str,
  capacity: Str = "40,000",
  speed: Str = "13.5",
  at_sea: Str = "19",
  in_port: Str = "4.5",
  draught: Str = "11",
  length: Str = "182",
) {
  fill_in(tab, [
    ("Name", name), ("Owner", owner), ("Cargo capacity", capacity), ("Speed", speed),
    ("Fuel at sea", at_sea), ("Fuel in port", in_port), ("Laden draught", draught),
    ("Length", length),
  ])
}

pub fn add_ban(tab: BrowserTab, port: Str) {
  tab.type("Ports that refuse her, whatever her size", port)
  tab.click(role(:option, port))
}

pub fn lift_ban(tab: BrowserTab, port: Str) { tab.click("Remove: {port}") }
