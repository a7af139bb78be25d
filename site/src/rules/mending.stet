// Mends the two things in a pool that an earlier version of the page may have left wrong: names
// that clash, and ships whose return it didn't note.
import json { Json }
import unicode
import ./books { ClosedPeriod }
import ./names { name_key }
import ./units { Id, Name }

pub type Clash = same_name(kind: Text, name: Text) | two_spellings(first: Text, second: Text)

// A pool's JSON, with the parts that may need mending. All the rest is passed on as it came.
pub data Mendable is Json {
  ships: Map<Id, Named>,
  ports: Map<Id, Named>,
  voyages: Map<Id, Named>,
  weightings: Map<Id, Named>,
  returned: List<Id>? = none,
  rest: json.Unknown,
}

pub data Named is Json { name: Name, owner: Name? = none, rest: json.Unknown }

// Returns the JSON with no names that clash, and with these ships noted as `returned`. It's none if
// there's nothing to mend.
pub fn mend(text: Str, returned: List<Id>) -> Text? {
  var parts = try json.try_decode<Mendable>(text)
  clashes = parts.mend_names(name_key)
  if clashes.is_empty() and (parts.returned else []) == returned { return none }
  parts.returned = returned
  json.encode(parts)
}

// Returns a clash that even earlier versions' forms refused, and that so comes from an edit.
pub fn first_edited_clash(text: Str) -> Clash? {
  var parts = try json.try_decode<Mendable>(text)
  parts.mend_names(earlier_name_key).first()
}

// Earlier versions compared names by this. Unlike `name_key`, it counts the spaces between words
// and the characters that aren't drawn, so they saved names that differ only by those.
fn earlier_name_key(name: Str) -> Text { unicode.name_key(name) }

// Returns the clashes that it has mended. Two names clash if they have the same key.
fn Mendable.mend_names(edit self, key_of: fn(Str) -> Text) -> List<Clash> {
  var clashes = number_repeats(edit @ships, "ships", key_of)
  clashes.append(unite_owners(edit @ships, key_of))
  clashes.append(number_repeats(edit @ports, "ports", key_of))
  clashes.append(number_repeats(edit @voyages, "voyages", key_of))
  clashes.append(number_repeats(edit @weightings, "weightings", key_of))
  clashes
}

// The first record keeps the name, and each later one gets a number, as in "Niger Star (2)".
fn number_repeats(edit records: Map<Id, Named>, kind: Str, key_of: fn(Str) -> Text) -> List<Clash> {
  var taken = Set.of(records.values().map(record => key_of(record.name)))
  var seen = Set<Text>(), clashes = List<Clash>()
  for _, edit record in records {
    if seen.add(key_of(record.name)) { continue }
    clashes.push(:same_name(kind, record.name))
    var number = 2
    while not taken.add(key_of(numbered(record.name, number))) { number += 1 }
    record.name = numbered(record.name, number)
  }

  clashes
}

// A long name is cut, to leave room for the number.
fn numbered(name: Str, number: Int) -> Name { "{name.trim().first_bytes(70)} ({number})" }

// Each owner is spelled as on their first ship.
fn unite_owners(edit ships: Map<Id, Named>, key_of: fn(Str) -> Text) -> List<Clash> {
  var spellings = Map<Text, Name>(), clashes = List<Clash>()
  for _, edit ship in ships {
    owner = ship.owner else continue
    first = spellings.get_or_insert(key_of(owner), owner)
    if first != owner { clashes.push(:two_spellings(first, owner)) }
    ship.owner = first
  }

  clashes
}

// Earlier versions didn't note that a ship had left the fleet and come back, so this guesses which
// have. Such a ship was entered after all those that closed with her and have never left.
pub fn could_have_returned(fleet: [Id], history: [ClosedPeriod]) -> List<Id> {
  var found = List<Id>()
  for place, ship in fleet {
    is_in_order = history.all(closed => {
      not closed.kept_days.has(ship)
        or fleet[place..].all(later => closed.kept_days.has(later) == closed.has_ship(later))
    })

    if is_in_order and history.any(closed => closed.kept_days.has(ship)) { found.push(ship) }
  }

  found
}
