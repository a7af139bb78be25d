// What another tab can do while an owner is being renamed, or by renaming one.
import test_tabs { BrowserTab, css, open_tab }
import ../driving { expect_refusal, owners_due, rows_in, ships_owners, store_pool }
import ../rules/example { example_pool }
import ../rules/samples { give, rename }
import ../rules/units { Id }

with test_tabs

const jade_orchid = 4
const okafor_ships: List<Id> = [6, 7]

fn open_form(tab: BrowserTab) {
  tab.click("Rename Okafor Lines")
  tab.type("Name", "Okafor Tankers")
}

test "a rename covers a ship that another tab has just given the owner" {
  tab = open_tab("/fleet")
  open_form(tab)
  var pool = example_pool()
  give(edit pool, jade_orchid, "Okafor Lines")
  rename(edit pool, "Lim Brothers", "Lim Sisters")
  store_pool(tab, pool, is_heard: each(false, true))
  tab.click("Save")
  expect ships_owners(tab)[4..]
    == ["Okafor Tankers", "Lim Sisters", "Okafor Tankers", "Okafor Tankers"]
  expect owners_due(tab)[3..] == ["Okafor Tankers $2,032,548.45"]
}

test "it goes ahead if another tab has exchanged all of the owner's ships" {
  tab = open_tab("/fleet")
  open_form(tab)
  var pool = example_pool()
  give(edit pool, jade_orchid, "Okafor Lines")
  for ship in okafor_ships { give(edit pool, ship, "Lim Brothers") }
  store_pool(tab, pool, is_heard: each(false, true))
  tab.click("Save")
  expect ships_owners(tab)[4..]
    == ["Okafor Tankers", "Lim Brothers", "Lim Brothers", "Lim Brothers"]
}

type Sequel = nothing | ship_given_old_name | owner_given_old_name | renamed_back

test "it's refused if another tab has renamed the owner, even if someone has the old name again" {
  set_time_limit(120s)
  tab = open_tab("/fleet")
  open_form(tab)
  var pool = example_pool()
  rename(edit pool, "Okafor Lines", "Okafor Marine")
  match Sequel.all[each(0..Sequel.all.size)] {
    :nothing => {}
    :ship_given_old_name => give(edit pool, jade_orchid, "Okafor Lines")
    :owner_given_old_name => rename(edit pool, "Lim Brothers", "Okafor Lines")
    :renamed_back => rename(edit pool, "Okafor Marine", "Okafor Lines")
  }

  expect_refusal(tab, pool, "This owner has been renamed in another tab")
}

test "it's refused if another tab has only changed the name's case" {
  tab = open_tab("/fleet")
  open_form(tab)
  var pool = example_pool()
  rename(edit pool, "Okafor Lines", "OKAFOR Lines")
  expect_refusal(tab, pool, "This owner has been renamed in another tab")
}

test "it's refused if another tab has undone the owner's rename, and given the name to another" {
  tab = open_tab("/fleet")
  var before = example_pool(), after = example_pool()
  rename(edit before, "Okafor Lines", "Harmattan")
  store_pool(tab, before)
  tab.click("Rename Harmattan")
  tab.type("Name", "Sirocco")
  rename(edit after, "Lim Brothers", "Harmattan")
  expect_refusal(tab, after, "This owner has been renamed in another tab")
}

test "it's refused if another tab has left the owner no ship" {
  tab = open_tab("/fleet")
  open_form(tab)
  var pool = example_pool()
  pool.remove_ship(6)
  give(edit pool, 7, "Lim Brothers")
  expect_refusal(tab, pool, "This owner no longer has a ship")
}

test "it's refused if another tab has just taken the new name" {
  tab = open_tab("/fleet")
  open_form(tab)
  var pool = example_pool()
  rename(edit pool, "Lim Brothers", "okafor tankers")
  expect_refusal(tab, pool, "Another owner has that name.")
}

test "of two tabs that rename one owner, the first to save wins" {
  (first, second) = (open_tab("/fleet"), open_tab("/fleet"))
  for tab in [first, second] { open_form(tab) }
  first.type("Name", "Okafor Marine")
  for tab in [first, second] { tab.click("Save") }
  expect second.has_text(css("dialog"), "This owner has been renamed in another tab")
  expect ships_owners(first)[6..] == ["Okafor Marine", "Okafor Marine"]
}

test "a ship whose form was open during the rename stays with her owner" {
  tab = open_tab("/fleet")
  tab.click("Edit Niger Star")
  var pool = example_pool()
  rename(edit pool, "Okafor Lines", "Okafor Tankers")
  store_pool(tab, pool, is_heard: each(false, true))
  tab.type("Speed", "14.0")
  tab.click("Save")
  expect rows_in(tab, ".ships")[6].contains("| Okafor Tankers | 52,000 | 14.0 |")
  expect owners_due(tab).size == 4
}

test "a close is refused if another tab has renamed an owner on the statement that was shown" {
  tab = open_tab("/payouts")
  tab.click("Close period")
  var pool = example_pool()
  rename(edit pool, "Okafor Lines", "Okafor Tankers")
  store_pool(tab, pool, is_heard: each(false, true))
  tab.click("Close the period")
  expect tab.has_text(css("dialog"), "The statement has changed")
}
