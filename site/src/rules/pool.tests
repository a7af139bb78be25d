import ./reckoning { reckon }
import ./samples { crossing, deep_port, handy, small_pool, spell }

test "an edited ship keeps its place, and can't take another's name" {
  var pool = small_pool()
  pool.put_ship(Ship { id: 1, name: "AUK", owner: "Cy", particulars: handy })
  expect pool.ships.values().map(ship => "{ship.name}") == ["AUK", "Brute", "Crake"]
  expect pool.put_ship(Ship {
    id: 9,
    name: "brute",
    owner: "Cy",
    particulars: handy,
  }) fails Refusal.name_taken

  expect pool.put_port(Port { ..deep_port, id: 9 }) fails Refusal.name_taken
  expect pool.put_voyage(Voyage { ..crossing, id: 9 }) fails Refusal.name_taken
}

test "an owner typed in another case is the same owner" {
  var pool = small_pool()
  pool.put_ship(Ship { id: 9, name: "Dunlin", owner: "BO", particulars: handy })
  expect pool.owners() == ["Ann", "Bo"]
}

// What can stand between two words, and is drawn as one space.
table Gap  | text: Str {
  plain    | " "
  doubled  | "  "
  no_break | "\u{a0}"
  narrow   | "\u{202f}"
  tab      | "\t"
  marked   | " \u{200e} "
}

// What can stand inside a word, and isn't drawn.
table Unseen  | text: Str {
  nothing     | ""
  zero_width  | "\u{200b}"
  soft_hyphen | "\u{ad}"
  direction   | "\u{200f}"
  order_mark  | "\u{feff}"
}

data Typing { before: Gap?, between: Gap, inside: Unseen, after: Gap? }

// Returns a name of two words as it might be typed or pasted.
fn Typing.of(self, first: Str, second: Str) -> Name {
  words = "{first[..1]}{@inside.text}{first[1..]}{@between.text}{second}{@inside.text}"
  "{@before?.text else ""}{words}{@after?.text else ""}"
}

test "names that are drawn alike are one name, and others aren't" (one: Typing, other: Typing) {
  (name, alike) = (one.of("Far", "North"), other.of("Far", "North"))
  var pool = small_pool()
  pool.put_ship(Ship { id: 8, name, owner: name, particulars: handy })
  pool.put_port(Port { ..deep_port, id: 8, name })
  pool.put_voyage(Voyage { ..crossing, id: 8, name })
  pool.save_weighting(8, name, pool.weights)

  twin = Ship { id: 9, name: alike, owner: alike, particulars: handy }
  expect pool.put_ship(twin) fails Refusal.name_taken
  expect pool.put_port(Port { ..deep_port, id: 9, name: alike }) fails Refusal.name_taken
  expect pool.put_voyage(Voyage { ..crossing, id: 9, name: alike }) fails Refusal.name_taken
  expect pool.weighting_named(alike)?.id == 8

  pool.put_ship(Ship { ..twin, name: other.of("Farn", "Orth") })
  expect pool.ships.size == 5 and pool.owners().size == 3
}

test "a port can go only when no voyage calls there" {
  var pool = small_pool()
  expect pool.remove_port(2) fails Refusal.port_in_use("Crossing")
  pool.remove_voyage(1)
  pool.remove_port(2)
  expect pool.ports.keys() == [1]
  expect pool.put_voyage(crossing) fails Refusal.no_discharge_port
}

test "a ship's spells go with it" {
  var pool = small_pool()
  repairs = spell("2027-01-01", "2027-01-05")
  pool.put_spell(repairs)
  expect pool.spells_of(1) == [repairs] and pool.spells_of(2).is_empty()
  pool.remove_ship(1)
  expect pool.spells.is_empty()
  expect pool.put_spell(repairs) fails Refusal.no_such_ship
}

// Auk has two spells, and Crake one.
fn pool_with_spells() -> Pool {
  var pool = small_pool()
  pool.put_spell(spell("2027-01-01", "2027-01-05"))
  pool.put_spell(Spell { ..spell("2027-01-10", "2027-01-11"), id: 2, ship: 3 })
  pool.put_spell(Spell { ..spell("2027-01-20", "2027-01-22"), id: 3 })
  pool
}

fn days_by_ship(pool: Pool) -> List<Int> {
  reckon(pool, pool.weights).lines.map(line => Int(line.days))
}

test "when a ship leaves, the others keep their days out of service" {
  var pool = pool_with_spells()
  expect days_by_ship(pool) == [23, 31, 29]
  pool.remove_ship(1)
  expect pool.spells.keys() == [2] and days_by_ship(pool) == [31, 29]
}

test "when a spell is removed, the ship keeps her other spells" {
  var pool = pool_with_spells()
  pool.remove_spell(1)
  expect pool.spells.keys() == [2, 3] and days_by_ship(pool) == [28, 31, 29]
}

test "a new voyage has a little weight now, and none in what was saved before it" {
  var pool = small_pool()
  pool.save_weighting(1, "Even", pool.weights)
  pool.put_voyage(Voyage { ..crossing, id: 3, name: "Third" })
  pool.put_voyage(Voyage { ..crossing, distance: 99 })
  even = pool.benchmark() else panic("one was saved")
  expect pool.basket(pool.weights).map(item => Int(item.weight)) == [50, 50, 10]
  expect pool.basket(even.weights).map(item => Int(item.weight)) == [50, 50, 0]
  expect not pool.is_using(even)
  pool.set_weight(3, 0)
  expect pool.is_using(even)
}

test "saving under a name that's in use replaces that weighting" {
  var pool = small_pool()
  pool.save_weighting(1, "Even", pool.weights)
  pool.set_weight(1, 0)
  pool.save_weighting(2, "even", pool.weights)
  expect pool.weightings.values() == [Weighting { id: 1, name: "even", weights: pool.weights }]
}

test "the benchmark falls back to the first weighting" {
  var pool = small_pool()
  expect pool.benchmark() is none
  pool.save_weighting(1, "First", pool.weights)
  pool.save_weighting(2, "Second", pool.weights)
  pool.benchmark_id = 2
  expect pool.benchmark()?.id == 2
  pool.remove_weighting(2)
  expect pool.benchmark()?.id == 1
}

test "a pool reads back from JSON, unless a voyage has lost its port" {
  text = json.encode(small_pool())
  expect json.try_decode<Pool>(text) == small_pool()
  expect json.try_decode<Pool>(text.replace(`"discharge_port":2`, `"discharge_port":7`)) is none
}
