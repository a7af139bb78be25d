// A form saves just what was changed in it, whatever another tab has saved meanwhile.
import test_tabs { BrowserTab, css, open_tab }
import ./driving {
  add_ban, expect_stored, fill_in, go_to, lift_ban, payout_of, rows_in, store_pool, store_text,
  stored_text,
}
import ./rules/example { example_pool }
import ./rules/samples { day }
import ./rules/service { Period, Spell }
import ./rules/ships { Particulars, Ship }

with test_tabs

// An entry has what each tab would type. Any mix of those and the example's values is allowed.
type Field = entry(label: Text, earlier: Text, later: Text) | box(label: Text) | ban(port: Text)

table Form | address: Str        | button: Str {
  ship     | "/fleet"            | "Edit Coral Orchid"
  port     | "/ports"            | "Edit Lagos"
  voyage   | "/voyages?voyage=5" | "Edit this voyage"
  spell    | "/payouts"          | "Edit Dry dock of Aegean Titan"
  earnings | "/payouts"          | "Enter earnings"
}

fn Form.fields(self) -> List<Field> {
  match self {
    :ship => [
      :entry("Name", "Auk", "Brute"), :entry("Owner", "Ann", "Bo"),
      :entry("Cargo capacity", "100", "200"), :entry("Speed", "10", "11"),
      :entry("Fuel at sea", "20", "21"), :entry("Fuel in port", "1", "2"),
      :entry("Laden draught", "8", "9"), :entry("Length", "150", "151"),
      :box("Ice class"), :ban("New York"), :ban("Lagos"), :ban("Santos"),
    ]
    :port => [
      :entry("Name", "Oulu", "Leith"), :entry("Deepest draught", "8", "9"),
      :entry("Greatest length", "150", "151"), :box("Only ice-class ships may enter"),
    ]
    :voyage => [
      :entry("Name", "Out", "Back"),
      :entry("Load at", "Jubail", "Houston"),
      :entry("Discharge at", "Lagos", "Santos"),
      :entry("Distance, one way", "100", "200"),
      :entry("Time in both ports", "1", "2"),
      :entry("Cargo on offer", "300", "400"),
      :entry("Freight rate", "8", "9"),
      :entry("Port and canal dues", "500", "600"),
    ]
    :spell => [
      :entry("Which ship", "Niger Star", "Sooty Tern"),
      :entry("Why", "Survey", "Strike"),
      :entry("First day out", "2026-12-02", "2026-12-03"),
      :entry("Last day out", "2026-12-20", "2026-12-21"),
    ]
    :earnings => [
      :entry("The pool’s net earnings", "100", "-200"),
      :entry("First day", "2026-12-02", "2026-12-03"),
      :entry("Last day", "2026-12-20", "2026-12-21"),
    ]
  }
}

type ChangedBy = neither | earlier | later | both

fn open_form(form: Form, browser: Str) -> BrowserTab {
  tab = open_tab(form.address, browser: browser)
  tab.click(form.button)
  tab
}

fn change(tab: BrowserTab, field: Field, is_later: Bool) {
  match field {
    :entry(label, earlier, later) => tab.type(label, if is_later { later } else { earlier })
    :box(label) => tab.click(label)
    :ban("New York") => lift_ban(tab, "New York")
    :ban(port) => add_ban(tab, port)
  }
}

fn save(tab: BrowserTab) -> Text? {
  tab.click("Save")
  expect tab.count(css("dialog")) == 0
  stored_text(tab)
}

// Each field must end as the later tab to change it left it, and the rest of the pool as it was.
test "two tabs' saves come to the same as one tab that makes both changes" {
  set_time_limit(120s)
  (form, is_heard) = (Form.all[each(0..Form.all.size)], each(false, true))

  // Each field has a turn at each way of being changed.
  turn = each(0..ChangedBy.all.size)
  (earlier, later, alone) =
    (open_form(form, "earlier"), open_form(form, "later"), open_form(form, "alone"))
  for i, field in form.fields() {
    changed_by = ChangedBy.all[(i + turn) % ChangedBy.all.size]
    if changed_by is :earlier | :both { change(earlier, field, false) }
    if changed_by is :later | :both { change(later, field, true) }
    if changed_by is not :neither { change(alone, field, changed_by is not :earlier) }
  }

  store_text(later, save(earlier), is_heard: is_heard)
  expect save(later) == save(alone)
}

fn expect_niger_star(tab: BrowserTab, remarks: Str, points: Str, payout: Str) {
  expect tab.texts(css(".ship small"))[6] == remarks
  go_to(tab, "Points")
  expect tab.texts(css(".score strong"))[6] == points
  expect payout_of(tab, "Niger Star") == payout
}

test "a ban from each of two tabs is kept" {
  (first, second) = (open_tab("/fleet"), open_tab("/fleet"))
  for (tab, port) in [(first, "Lagos"), (second, "Santos")] {
    tab.click("Edit Niger Star")
    add_ban(tab, port)
  }

  for tab in [first, second] { tab.click("Save") }
  expect_niger_star(
    first,
    "Ice class, Refused by Santos, Refused by Lagos",
    "113.33",
    "$743,333.35",
  )
}

test "one tab lifts a ban and another adds one, whichever saves first" {
  (first, second) = (open_tab("/fleet"), open_tab("/fleet"))
  for tab in [first, second] { tab.click("Edit Coral Orchid") }
  lift_ban(first, "New York")
  add_ban(second, "Lagos")
  for tab in each([first, second], [second, first]) { tab.click("Save") }
  expect first.texts(css(".ship small"))[5] == "Refused by Lagos"
}

test "a new speed doesn't wipe out a ban that this tab hasn't heard of" {
  tab = open_tab("/fleet")
  tab.click("Edit Niger Star")
  var pool = example_pool()
  niger = copy pool.ships[6]
  pool.put_ship(Ship {
    ..niger,
    particulars: Particulars { ..niger.particulars, banned_from: [6] },
  })

  store_pool(tab, pool, is_heard: false)
  tab.type("Speed", "14.0")
  tab.click("Save")
  expect rows_in(tab, ".ships")[6].contains("| 52,000 | 14.0 |")
  expect_niger_star(tab, "Ice class, Refused by Lagos", "131.83", "$862,812.18")
}

test "dates that only clash together are refused, and can then be corrected" {
  is_heard = each(false, true)
  (button, first, last, message) = each(
    (
      "Edit Dry dock of Aegean Titan",
      "First day out",
      "Last day out",
      "The last day can't be before the first.",
    ),
    ("Enter earnings", "First day", "Last day", "A period ends on or after its first day"),
  )

  tab = open_tab("/payouts")
  tab.click(button)
  tab.type(last, "2026-12-10")
  var pool = example_pool()
  pool.put_spell(Spell { ..pool.spells[1], first: day("2026-12-15") })
  pool.set_period(Period { ..pool.period, first: day("2026-12-15") })
  store_pool(tab, pool, is_heard: is_heard)
  tab.click("Save")
  expect_stored(tab, pool)
  expect tab.has_text(css("dialog .field-error"), message)
  expect tab.value(first) == "2026-12-15" and tab.value(last) == "2026-12-10"

  tab.type(last, "2026-12-16")
  tab.click("Save")
  expect (stored_text(tab) else "").contains(`"first":"2026-12-15","last":"2026-12-16"`)
}

test "a form doesn't bring back a record whose removal this tab hasn't heard of" {
  (address, button, field) = each(
    ("/fleet", "Edit Niger Star", "Name"),
    ("/ports", "Edit Dublin", "Name"),
    ("/voyages?voyage=5", "Edit this voyage", "Name"),
    ("/payouts", "Edit Dry dock of Aegean Titan", "Why"),
  )

  tab = open_tab(address)
  tab.click(button)
  tab.type(field, "Renamed")
  var pool = example_pool()
  pool.remove_ship(6)
  pool.remove_voyage(5)
  pool.remove_port(7)
  pool.remove_spell(1)
  store_pool(tab, pool, is_heard: false)
  tab.click("Save")
  expect_stored(tab, pool)
  expect tab.has_text(css("dialog"), "This has been removed in another tab")
  tab.click("Save")
  expect_stored(tab, pool)
}

test "a field that's changed and put back counts as left alone" {
  is_heard = each(false, true)
  (tab, other) = (open_tab("/fleet"), open_tab("/fleet", browser: "other"))
  for one in [tab, other] {
    one.click("Edit Niger Star")
    fill_in(one, [("Speed", "12"), ("Cargo capacity", "100")])
    add_ban(one, "Lagos")
  }

  fill_in(tab, [("Speed", "14.5"), ("Cargo capacity", "52,000")])
  lift_ban(tab, "Lagos")
  other.click("Save")
  theirs = stored_text(other)
  store_text(tab, theirs, is_heard: is_heard)
  tab.click("Save")
  expect tab.count(css("dialog")) == 0 and stored_text(tab) == theirs
}

test "a ban is kept if its port was away while another was picked" {
  tab = open_tab("/fleet")
  var pool = example_pool()
  pool.remove_voyage(2)
  pool.remove_port(5)
  store_pool(tab, pool)
  tab.click("Edit Coral Orchid")
  add_ban(tab, "Lagos")
  store_pool(tab, example_pool(), is_heard: false)
  tab.click("Save")
  expect tab.texts(css(".ship small"))[5] == "Refused by New York, Refused by Lagos"
}

test "a name, a port or a ship that another tab has just taken away is refused" {
  (address, button, field, entry, message) = each(
    ("/fleet", "Edit Niger Star", "Name", "Great Egret", "That name is already in use."),
    ("/voyages?voyage=0", "Edit this voyage", "Load at", "Dublin", "has been removed."),
    (
      "/payouts",
      "Edit Dry dock of Aegean Titan",
      "Which ship",
      "Jade Orchid",
      "has left the pool.",
    ),
  )

  tab = open_tab(address)
  tab.click(button)
  tab.type(field, entry)
  var pool = example_pool()
  pool.put_ship(Ship { ..pool.ships[7], name: "Great Egret" })
  pool.remove_ship(4)
  pool.remove_voyage(5)
  pool.remove_port(7)
  store_pool(tab, pool, is_heard: false)
  tab.click("Save")
  expect tab.has_text(css("dialog"), message)
  expect_stored(tab, pool)
}
