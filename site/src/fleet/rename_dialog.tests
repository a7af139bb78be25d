// The renaming ticket's cases 6 and 7, and what else another tab can do while a form is open.
import test_tabs { BrowserTab, css, open_tab, role }
import ../driving { expect_stored, owners_due, rows_in, ships_owners, store_pool }
import ../rules/example { example_pool }
import ../rules/pool { Pool }
import ../rules/samples { give, rename }
import ../rules/units { Id }

with test_tabs

const jade_orchid = 4
const okafor_ships: List<Id> = [6, 7]

fn open_form(tab: BrowserTab) {
  tab.click("Rename Okafor Lines")
  tab.type("Name", "Okafor Tankers")
}

// Saving again is refused too, though by then the tab has heard.
fn expect_refusal(tab: BrowserTab, theirs: Pool, reason: Str) {
  store_pool(tab, theirs, is_heard: each(false, true))
  for _ in 0..2 {
    tab.click("Save")
    expect tab.has_text(css("dialog"), reason)
    expect_stored(tab, theirs)
  }
}

test "a rename covers a ship that another tab has just given the owner" {
  tab = open_tab("/fleet")
  open_form(tab)
  var pool = example_pool()
  give(edit pool, jade_orchid, "Okafor Lines")
  rename(edit pool, "Lim Brothers", "Lim Sisters")
  store_pool(tab, pool, is_heard: each(false, true))
  tab.click("Save")
  expect ships_owners(tab)[4..]
    == ["Okafor Tankers", "Lim Sisters", "Okafor Tankers", "Okafor Tankers"]
  expect owners_due(tab)[3..] == ["Okafor Tankers $2,032,548.45"]
}

test "it goes ahead if another tab has exchanged all of the owner's ships" {
  tab = open_tab("/fleet")
  open_form(tab)
  var pool = example_pool()
  give(edit pool, jade_orchid, "Okafor Lines")
  for ship in okafor_ships { give(edit pool, ship, "Lim Brothers") }
  store_pool(tab, pool, is_heard: each(false, true))
  tab.click("Save")
  expect ships_owners(tab)[4..]
    == ["Okafor Tankers", "Lim Brothers", "Lim Brothers", "Lim Brothers"]
}

type Sequel = nothing | ship_given_old_name | owner_given_old_name | renamed_back

test "it's refused if another tab has renamed the owner, even if someone has the old name again" {
  set_time_limit(120s)
  tab = open_tab("/fleet")
  open_form(tab)
  var pool = example_pool()
  rename(edit pool, "Okafor Lines", "Okafor Marine")
  match Sequel.all[each(0..Sequel.all.size)] {
    :nothing => {}
    :ship_given_old_name => give(edit pool, jade_orchid, "Okafor Lines")
    :owner_given_old_name => rename(edit pool, "Lim Brothers", "Okafor Lines")
    :renamed_back => rename(edit pool, "Okafor Marine", "Okafor Lines")
  }

  expect_refusal(tab, pool, "This owner has been renamed in another tab")
}

test "it's refused if another tab has only changed the name's case" {
  tab = open_tab("/fleet")
  open_form(tab)
  var pool = example_pool()
  rename(edit pool, "Okafor Lines", "OKAFOR Lines")
  expect_refusal(tab, pool, "This owner has been renamed in another tab")
}

test "it's refused if another tab has undone the owner's rename, and given the name to another" {
  tab = open_tab("/fleet")
  var before = example_pool(), after = example_pool()
  rename(edit before, "Okafor Lines", "Harmattan")
  store_pool(tab, before)
  tab.click("Rename Harmattan")
  tab.type("Name", "Sirocco")
  rename(edit after, "Lim Brothers", "Harmattan")
  expect_refusal(tab, after, "This owner has been renamed in another tab")
}

test "it's refused if another tab has left the owner no ship" {
  tab = open_tab("/fleet")
  open_form(tab)
  var pool = example_pool()
  pool.remove_ship(6)
  give(edit pool, 7, "Lim Brothers")
  expect_refusal(tab, pool, "This owner no longer has a ship")
}

test "it's refused if another tab has just taken the new name" {
  tab = open_tab("/fleet")
  open_form(tab)
  var pool = example_pool()
  rename(edit pool, "Lim Brothers", "okafor tankers")
  expect_refusal(tab, pool, "Another owner has that name.")
}

test "of two tabs that rename one owner, the first to save wins" {
  (first, second) = (open_tab("/fleet"), open_tab("/fleet"))
  for tab in [first, second] { open_form(tab) }
  first.type("Name", "Okafor Marine")
  for tab in [first, second] { tab.click("Save") }
  expect second.has_text(css("dialog"), "This owner has been renamed in another tab")
  expect ships_owners(first)[6..] == ["Okafor Marine", "Okafor Marine"]
}

test "a ship whose form was open during the rename stays with her owner" {
  tab = open_tab("/fleet")
  tab.click("Edit Niger Star")
  var pool = example_pool()
  rename(edit pool, "Okafor Lines", "Okafor Tankers")
  store_pool(tab, pool, is_heard: each(false, true))
  tab.type("Speed", "14.0")
  tab.click("Save")
  expect rows_in(tab, ".ships")[6].contains("| Okafor Tankers | 52,000 | 14.0 |")
  expect owners_due(tab).size == 4
}

test "a new sister follows the rename, unless another owner was typed for her" {
  (typed, expected) = each(("", "Okafor Tankers"), ("Lim Brothers", "Lim Brothers"))
  tab = open_tab("/fleet")
  tab.click("Add a sister to Niger Star")
  if typed != "" { tab.type("Owner", typed) }
  var pool = example_pool()
  rename(edit pool, "Okafor Lines", "Okafor Tankers")
  store_pool(tab, pool, is_heard: each(false, true))
  tab.click("Save")
  expect ships_owners(tab)[8] == expected and owners_due(tab).size == 4
}

test "a new sister doesn't follow a sale, even of a ship whose owner was once renamed" {
  tab = open_tab("/fleet")
  var pool = example_pool()
  rename(edit pool, "Okafor Lines", "Okafor Tankers")
  store_pool(tab, pool)
  tab.click("Add a sister to Niger Star")
  give(edit pool, 6, "Lim Brothers")
  store_pool(tab, pool, is_heard: each(false, true))
  tab.click("Save")
  expect ships_owners(tab)[6..] == ["Lim Brothers", "Okafor Tankers", "Okafor Tankers"]
}

fn open_sisters_form(tab: BrowserTab) {
  tab.click("Add a sister to Niger Star")
  tab.type("Name", "Niger Moon")
}

test "a new sister follows her owner's rename, and not the first ship's sale" {
  name: Name = each("Okafor Tankers", "OKAFOR Lines")
  tab = open_tab("/fleet")
  open_sisters_form(tab)
  var pool = example_pool()
  rename(edit pool, "Okafor Lines", name)
  give(edit pool, 6, "Lim Brothers")
  store_pool(tab, pool, is_heard: each(false, true))
  tab.click("Save")
  expect ships_owners(tab)[8] == name
  expect owners_due(tab)[2..] == ["Lim Brothers $1,597,253.44", "{name} $1,149,527.86"]
}

test "she follows it even if the first ship has been removed" {
  tab = open_tab("/fleet")
  open_sisters_form(tab)
  var pool = example_pool()
  rename(edit pool, "Okafor Lines", "Okafor Tankers")
  pool.remove_ship(6)
  store_pool(tab, pool, is_heard: each(false, true))
  tab.click("Save")
  expect owners_due(tab)[3..] == ["Okafor Tankers $1,380,419.02"]
}

test "she's refused if her owner has left, and another has taken their name" {
  tab = open_tab("/fleet")
  open_sisters_form(tab)
  var pool = example_pool()
  for ship in okafor_ships { pool.remove_ship(ship) }
  rename(edit pool, "Lim Brothers", "Okafor Lines")
  expect_refusal(tab, pool, "the page can’t tell who this owner now is")
  expect tab.attribute("Owner", "aria-invalid") == "true"

  // The owner who now has the name can still be picked.
  tab.type("Owner", "")
  tab.click(role(:option, "Okafor Lines"))
  tab.click("Save")
  expect ships_owners(tab)[4..] == ["Okafor Lines", "Okafor Lines", "Okafor Lines"]
}

test "she follows an Undo of the rename, but is refused if the pool has been replaced" {
  tab = open_tab("/fleet")
  var pool = example_pool()
  rename(edit pool, "Okafor Lines", "Okafor Tankers")
  store_pool(tab, pool)
  open_sisters_form(tab)
  expect_refusal(tab, Pool(pool.period), "the page can’t tell who this owner now is")
  store_pool(tab, example_pool(), is_heard: each(false, true))
  tab.click("Save")
  expect ships_owners(tab)[6..] == ["Okafor Lines", "Okafor Lines", "Okafor Lines"]
}

test "a close is refused if another tab has renamed an owner on the statement that was shown" {
  tab = open_tab("/payouts")
  tab.click("Close period")
  var pool = example_pool()
  rename(edit pool, "Okafor Lines", "Okafor Tankers")
  store_pool(tab, pool, is_heard: each(false, true))
  tab.click("Close the period")
  expect tab.has_text(css("dialog"), "The statement has changed")
}
