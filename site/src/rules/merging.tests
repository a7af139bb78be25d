// Opens a sister's form amid any series of another tab's changes, beside a model that knows each
// owner by something other than their name.
import ./samples { close, small_pool }

type Place = Int where 0 <= it <= 2

// There are few names, so that they're often freed and used again.
table Company | title: Name {
  ann         | "Ann"
  loud_ann    | "ANN"
  bo          | "Bo"
  cy          | "Cy"
}

type Step = rename(Place, Company) | give(Place, Company) | remove(Place) | close_period | undo

// `identities` says who each name means, in lower case.
data World { pool: Pool, identities: Map<Text, Text> }

fn ship_at(pool: Pool, place: Place) -> Ship { pool.ships.values()[place % pool.ships.size] }

// The last of `worlds` is the present one, and Undo goes back to the one before.
fn take_step(edit worlds: List<World>, step: Step) {
  World { pool, identities } = copy worlds[worlds.size - 1]
  var next = World { pool, identities }
  match step {
    :rename(place, company) => {
      rename = Rename { from: ship_at(pool, place).owner, to: company.title }
      next.pool.rename_owner(rename) catch _ { return }
      (from, to) = (rename.from.lower_ascii(), rename.to.lower_ascii())
      next.identities[from] =
        "a newcomer after {next.pool.renames.map(one => "{one.from} {one.to}").join(", ")}"
      next.identities[to] = identities[from]
    }
    :give(place, company) =>
      next.pool.put_ship(Ship { ..ship_at(pool, place), owner: company.title })
    :remove(place) => if pool.ships.size > 1 { next.pool.remove_ship(ship_at(pool, place).id) }
    :close_period => close(edit next.pool)
    :undo => {
      if worlds.size > 1 { _ = worlds.pop() }
      return
    }
  }

  worlds.push(next)
}

fn expect_named_owner(earlier: [Step], place: Place, meanwhile: [Step]) {
  identities = Map<Text, Text>.of(["ann", "bo", "cy"], name => (name, name))
  var worlds: List<World> = [World { pool: small_pool(), identities }]
  for step in earlier { take_step(edit worlds, step) }
  then = copy worlds[worlds.size - 1]
  first_ship = ship_at(then.pool, place)
  named = then.identities[first_ship.owner.lower_ascii()]
  for step in meanwhile { take_step(edit worlds, step) }

  now = worlds[worlds.size - 1]
  found: Name? = present_owner(now.pool, first_ship.owner, then.pool.renames) catch _ { none }
  if found is some(owner) {
    expect now.identities[owner.lower_ascii()] == named
  } else {
    // An owner who has a ship can always be found. One who hasn't can be too, unless their name has
    // passed to another, or the pool may have been replaced.
    expect now.pool.ships.all((_, ship) => now.identities[ship.owner.lower_ascii()] != named)
    expect not now.identities.values().has(named)
      or not now.pool.renames.starts_with(then.pool.renames)
  }
}

test "a sister goes to the owner that her form named, and is refused only if they can't be found" (
  earlier: [Step; 3],
  place: Place,
  meanwhile: List<Step>,
) {
  expect_named_owner(earlier, place, meanwhile)
}

test "that holds for every short series too" {
  steps: List<Step> = [
    :rename(0, :cy), :rename(0, :loud_ann), :rename(1, :ann), :rename(1, :cy), :give(0, :bo),
    :give(1, :ann), :give(2, :cy), :remove(0), :undo,
  ]

  earlier: List<Step> = match each(0..3) {
    0 => []
    1 => [:remove(2), :rename(0, :cy)]
    else => [:rename(0, :cy), :give(0, :ann)]
  }

  place: Place = each(0, 1)
  for a in steps {
    for b in steps {
      for c in steps { expect_named_owner(earlier, place, [a, b, c]) }
    }
  }
}
