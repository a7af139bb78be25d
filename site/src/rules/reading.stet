// Reads a pool that may have been edited by hand, and so have unknown fields, names that clash or a
// history that's wrong.
import json { Json }
import unicode
import ./audit { could_have_returned, first_joined, first_that_does_not_add_up }
import ./books { ClosedPeriod }
import ./closing { closing_statement }
import ./example { example_pool }
import ./names { name_key }
import ./pool { Pool }
import ./renaming { Rename }
import ./service { Period }
import ./units { Id, Name }

pub type Clash = same_name(kind: Text, name: Text) | two_spellings(first: Text, second: Text)

// Just the parts of a pool's JSON that may need mending. All the rest is passed on as it came.
data Names is Json {
  ships: Map<Id, Named>,
  ports: Map<Id, Named>,
  voyages: Map<Id, Named>,
  weightings: Map<Id, Named>,
  returned: List<Id>? = none,
  rest: json.Unknown,
}

data Named is Json { name: Name, owner: Name? = none, rest: json.Unknown }

// An unknown field refuses a file, and so does a clash of names. But earlier versions of the page
// saved names that differ only in their inner spaces or in unseen characters, so those are mended.
pub fn read_file(text: Str) -> Pool? {
  unknown = first_unknown_field(text) catch _ { return none }
  if unknown is none and first_clash(text) is none { read_mended(text) } else { none }
}

// It fails if the text isn't JSON. `json.decode_strict` won't do here, since it stops at the first
// fault of any kind, and takes a null for one.
pub fn first_unknown_field(text: Str) -> Text? {
  known = Set.of(fields_in(json.parse(json.encode(full_pool())).root(), ""))
  fields_in(json.parse(text).root(), "").first_where(field => not known.has(field))?.name
}

// A field is known if the page writes it for this pool, so no optional in it may be none, and each
// kind of record has to be there.
fn full_pool() -> Pool {
  var pool = example_pool()
  pool.benchmark_id = 1
  first = pool.period
  {
    pool.close(closing_statement(pool))
    pool.correct_earnings(first, 0)
    pool.close(closing_statement(pool))
    pool.rename_owner(Rename { from: pool.owners()[0], to: "Another name" })
  } catch _ {
    panic("the example can be closed, corrected and renamed")
  }

  pool
}

// `within` is the name of the field that holds its record.
data Field { within: Text, name: Text }

// The parser limits how deep this goes.
fn fields_in(node: json.Node, within: Str) -> List<Field> {
  var found = List<Field>()
  match node.value() {
    :list(items) => for item in items { found.append(fields_in(item, within)) }
    :object(members) => for member in members {
      found.push(Field { within, name: member.name })
      found.append(fields_in(member.value, member.name))
    }
    else => {}
  }

  found
}

// Says why a file was refused, if its names are the reason.
pub fn first_clash(text: Str) -> Clash? {
  var names = try json.try_decode<Names>(text)
  names.mend(unicode.name_key).first()
}

pub type HistoryFault =
  | overlap(earlier: Period, later: Period)
  | does_not_add_up(Period)
  | keeps_days_of(ship: Text)
  | joins_owners(first: Text, second: Text)

data History is Json {
  ships: Map<Id, Named>,
  period: Period,
  returned: List<Id>? = none,
  closed: List<ClosedPeriod> = [],
}

// Earlier versions didn't note that a ship had returned, so there the fleet's order has to tell.
fn History.returned_ships(self) -> List<Id> {
  @returned else could_have_returned(@ships.keys(), @closed)
}

// Says why a file was refused, if its history is the reason. Periods that are out of order count as
// an overlap.
pub fn first_history_fault(text: Str) -> HistoryFault? {
  history = try json.try_decode<History>(text)
  History { ships, period, closed, .. } = history
  periods = closed.map(one => one.period()) + [period]
  for i in 1..periods.size {
    if not periods[i - 1].is_before(periods[i]) { return :overlap(periods[i - 1], periods[i]) }
  }

  returned = history.returned_ships()
  for one in closed {
    if first_joined(one) is some((first, second)) { return :joins_owners(first, second) }
    for id, ship in ships {
      if one.kept_days.has(id) and not returned.has(id) { return :keeps_days_of(ship.name) }
    }
  }

  :does_not_add_up(try first_that_does_not_add_up(closed))
}

// Reads a file's pool or the browser's. Pool's own claims refuse periods that overlap, and days
// that are kept for a ship in the fleet.
pub fn read_mended(text: Str) -> Pool? {
  pool = try decode_mended(text)
  keeps_owners_apart = pool.closed.all(closed => first_joined(closed) is none)
  if keeps_owners_apart and first_that_does_not_add_up(pool.closed) is none { pool } else { none }
}

// Earlier versions opened files whose names clash and kept them in the browser, where they can't be
// corrected by hand. So that pool is mended, since refusing it would lose it.
fn decode_mended(text: Str) -> Pool? {
  if json.try_decode<Pool>(text) is some(pool) { return pool }
  var names = try json.try_decode<Names>(text)
  _ = names.mend(name_key)
  names.returned = (try json.try_decode<History>(text)).returned_ships()
  json.try_decode<Pool>(json.encode(names))
}

// Two names clash if they have the same key.
fn Names.mend(edit self, key_of: fn(Str) -> Text) -> List<Clash> {
  var clashes = number_repeats(edit @ships, "ships", key_of)
  clashes.append(unite_owners(edit @ships, key_of))
  clashes.append(number_repeats(edit @ports, "ports", key_of))
  clashes.append(number_repeats(edit @voyages, "voyages", key_of))
  clashes.append(number_repeats(edit @weightings, "weightings", key_of))
  clashes
}

// The first record keeps the name, and each later one gets a number, as in "Niger Star (2)".
fn number_repeats(edit records: Map<Id, Named>, kind: Str, key_of: fn(Str) -> Text) -> List<Clash> {
  var taken = Set.of(records.values().map(record => key_of(record.name)))
  var seen = Set<Text>(), clashes = List<Clash>()
  for _, edit record in records {
    if seen.add(key_of(record.name)) { continue }
    clashes.push(:same_name(kind, record.name))
    var number = 2
    while not taken.add(key_of(numbered(record.name, number))) { number += 1 }
    record.name = numbered(record.name, number)
  }

  clashes
}

// A long name is cut, to leave room for the number.
fn numbered(name: Str, number: Int) -> Name { "{name.trim().first_bytes(70)} ({number})" }

// Each owner is spelled as on their first ship.
fn unite_owners(edit ships: Map<Id, Named>, key_of: fn(Str) -> Text) -> List<Clash> {
  var spellings = Map<Text, Name>(), clashes = List<Clash>()
  for _, edit ship in ships {
    owner = ship.owner else continue
    first = spellings.get_or_insert(key_of(owner), owner)
    if first != owner { clashes.push(:two_spellings(first, owner)) }
    ship.owner = first
  }

  clashes
}
