// Who gets a new sister, when another tab changes the owners while her form is open.
import test_tabs { BrowserTab, css, open_tab, role }
import ../driving {
  add_ban, expect_refusal, figures_of, lift_ban, owners_due, ships_owners, store_pool,
}
import ../rules/example { example_pool }
import ../rules/pool { Pool }
import ../rules/samples { close, give, rename, small_pool }
import ../rules/ships { Ship }
import ../rules/sisters { NamedOwner }
import ../rules/units { Name }

test "a new sister follows the rename, unless another owner was typed for her" with test_tabs {
  (typed, expected) = each(("", "Okafor Tankers"), ("Lim Brothers", "Lim Brothers"))
  tab = open_tab("/fleet")
  tab.click("Add a sister to Niger Star")
  if typed != "" { tab.type("Owner", typed) }
  var pool = example_pool()
  rename(edit pool, "Okafor Lines", "Okafor Tankers")
  store_pool(tab, pool, is_heard: each(false, true))
  tab.click("Save")
  expect ships_owners(tab)[8] == expected and owners_due(tab).size == 4
}

test "a new sister doesn't follow a sale, even of a ship whose owner was once renamed"
    with test_tabs {
  tab = open_tab("/fleet")
  var pool = example_pool()
  rename(edit pool, "Okafor Lines", "Okafor Tankers")
  store_pool(tab, pool)
  tab.click("Add a sister to Niger Star")
  give(edit pool, 6, "Lim Brothers")
  store_pool(tab, pool, is_heard: each(false, true))
  tab.click("Save")
  expect ships_owners(tab)[6..] == ["Lim Brothers", "Okafor Tankers", "Okafor Tankers"]
}

fn open_sisters_form(tab: BrowserTab) {
  tab.click("Add a sister to Niger Star")
  tab.type("Name", "Niger Moon")
}

test "a new sister follows her owner's rename, and not the first ship's sale" with test_tabs {
  name: Name = each("Okafor Tankers", "OKAFOR Lines")
  tab = open_tab("/fleet")
  open_sisters_form(tab)
  var pool = example_pool()
  rename(edit pool, "Okafor Lines", name)
  give(edit pool, 6, "Lim Brothers")
  store_pool(tab, pool, is_heard: each(false, true))
  tab.click("Save")
  expect ships_owners(tab)[8] == name
  expect owners_due(tab)[2..] == ["Lim Brothers $1,597,253.44", "{name} $1,149,527.86"]
}

test "she follows it even if the first ship has been removed" with test_tabs {
  tab = open_tab("/fleet")
  open_sisters_form(tab)
  var pool = example_pool()
  rename(edit pool, "Okafor Lines", "Okafor Tankers")
  pool.remove_ship(6)
  store_pool(tab, pool, is_heard: each(false, true))
  tab.click("Save")
  expect owners_due(tab)[3..] == ["Okafor Tankers $1,380,419.02"]
}

test "she's refused if her owner has left, and another has taken their name" with test_tabs {
  tab = open_tab("/fleet")
  open_sisters_form(tab)
  var pool = example_pool()
  for ship in [6, 7] { pool.remove_ship(ship) }
  rename(edit pool, "Lim Brothers", "Okafor Lines")
  expect_refusal(tab, pool, "the page can’t tell who this owner now is")
  expect tab.attribute("Owner", "aria-invalid") == "true"

  // The owner who now has the name can still be picked.
  tab.type("Owner", "")
  tab.click(role(:option, "Okafor Lines"))
  tab.click("Save")
  expect ships_owners(tab)[4..] == ["Okafor Lines", "Okafor Lines", "Okafor Lines"]
}

test "she follows an Undo of the rename, but is refused if the pool has been replaced"
    with test_tabs {
  tab = open_tab("/fleet")
  var pool = example_pool()
  rename(edit pool, "Okafor Lines", "Okafor Tankers")
  store_pool(tab, pool)
  open_sisters_form(tab)
  expect_refusal(tab, Pool(pool.period), "the page can’t tell who this owner now is")
  store_pool(tab, example_pool(), is_heard: each(false, true))
  tab.click("Save")
  expect ships_owners(tab)[6..] == ["Okafor Lines", "Okafor Lines", "Okafor Lines"]
}

test "she follows a rename with the bans that were lifted, picked and typed" with test_tabs {
  tab = open_tab("/fleet")
  tab.click("Add a sister to Coral Orchid")
  expect tab.value("Name") == "Coral Orchid II"
  lift_ban(tab, "New York")
  add_ban(tab, "Santos")
  tab.type("Ports that refuse her, whatever her size", "lagos")
  var pool = example_pool()
  rename(edit pool, "Lim Brothers", "Lim Tankers")
  store_pool(tab, pool, is_heard: each(false, true))
  tab.click("Save")
  expect tab.texts(css(".ship small"))[8] == "Refused by Santos, Refused by Lagos"
  expect ships_owners(tab)[8] == "Lim Tankers"
  expect figures_of(tab, "Coral Orchid II") == "31 of 31 | 47.67 | 1,477.77 | $275,671.96"
  expect owners_due(tab)[2] == "Lim Tankers $1,163,718.19"
}

// The rest opens her form amid any series of another tab's changes, beside a model that knows each
// owner by something other than their name.

type Place = Int where 0 <= it <= 2

// There are few names, so that they're often freed and used again.
table Company | title: Name {
  ann         | "Ann"
  loud_ann    | "ANN"
  bo          | "Bo"
  cy          | "Cy"
}

type Step = rename(Place, Company) | give(Place, Company) | remove(Place) | close_period | undo

// `identities` says who each name means, in lower case.
data World { pool: Pool, identities: Map<Text, Text> }

fn ship_at(pool: Pool, place: Place) -> Ship { pool.ships.values()[place % pool.ships.size] }

// The last of `worlds` is the present one, and Undo goes back to the one before.
fn take_step(edit worlds: List<World>, step: Step) {
  World { pool, identities } = copy worlds[worlds.size - 1]
  var next = World { pool, identities }
  match step {
    :rename(place, company) => {
      owner = ship_at(pool, place).owner
      rename(edit next.pool, owner, company.title) catch _ { return }
      (from, to) = (owner.lower_ascii(), company.title.lower_ascii())
      next.identities[from] =
        "a newcomer after {next.pool.renames.map(one => "{one.from} {one.to}").join(", ")}"
      next.identities[to] = identities[from]
    }
    :give(place, company) => give(edit next.pool, ship_at(pool, place).id, company.title)
    :remove(place) => if pool.ships.size > 1 { next.pool.remove_ship(ship_at(pool, place).id) }
    :close_period => close(edit next.pool)
    :undo => {
      if worlds.size > 1 { _ = worlds.pop() }
      return
    }
  }

  worlds.push(next)
}

fn expect_named_owner(earlier: [Step], place: Place, meanwhile: [Step]) {
  identities = Map<Text, Text>.of(["ann", "bo", "cy"], name => (name, name))
  var worlds: List<World> = [World { pool: small_pool(), identities }]
  for step in earlier { take_step(edit worlds, step) }
  then = copy worlds[worlds.size - 1]
  first_ship = ship_at(then.pool, place)
  named = then.identities[first_ship.owner.lower_ascii()]
  for step in meanwhile { take_step(edit worlds, step) }

  now = worlds[worlds.size - 1]
  found: Name? = NamedOwner(then.pool, first_ship.owner)
      .owner_to_save(now.pool, first_ship.owner) catch _ {
    none
  }

  if found is some(owner) {
    expect now.identities[owner.lower_ascii()] == named
  } else {
    // An owner who has a ship can always be found. One who hasn't can be too, unless their name has
    // passed to another, or the pool may have been replaced.
    expect now.pool.ships.all((_, ship) => now.identities[ship.owner.lower_ascii()] != named)
    expect not now.identities.values().has(named)
      or not now.pool.renames.starts_with(then.pool.renames)
  }
}

test "a sister goes to the owner that her form named, and is refused only if they can't be found" (
  earlier: [Step; 3],
  place: Place,
  meanwhile: List<Step>,
) {
  expect_named_owner(earlier, place, meanwhile)
}

test "that holds for every short series too" {
  steps: List<Step> = [
    :rename(0, :cy), :rename(0, :loud_ann), :rename(1, :ann), :rename(1, :cy), :give(0, :bo),
    :give(1, :ann), :give(2, :cy), :remove(0), :undo,
  ]

  earlier: List<Step> = match each(0..3) {
    0 => []
    1 => [:remove(2), :rename(0, :cy)]
    else => [:rename(0, :cy), :give(0, :ann)]
  }

  place: Place = each(0, 1)
  for a in steps {
    for b in steps {
      for c in steps { expect_named_owner(earlier, place, [a, b, c]) }
    }
  }
}
