// Reads a pool whose names clash, which a file that was edited by hand may have.
import json { Json }
import unicode
import ./pool { Pool }
import ./units { Id, Name }

pub type Clash = same_name(kind: Text, name: Text) | two_spellings(first: Text, second: Text)

// Just the names in a pool's JSON. All the rest is passed on as it came.
data Names is Json {
  ships: Map<Id, Named>,
  ports: Map<Id, Named>,
  voyages: Map<Id, Named>,
  weightings: Map<Id, Named>,
  rest: json.Unknown,
}

data Named is Json { name: Name, owner: Name? = none, rest: json.Unknown }

// Says why a file was refused, if its names are the reason.
pub fn first_clash(text: Str) -> Clash? {
  var names = try json.try_decode<Names>(text)
  names.mend().first()
}

// Earlier versions opened such files and kept them in the browser, where they can't be corrected by
// hand. So that pool is mended, since refusing it would lose it.
pub fn read_mended(text: Str) -> Pool? {
  if json.try_decode<Pool>(text) is some(pool) { return pool }
  var names = try json.try_decode<Names>(text)
  _ = names.mend()
  json.try_decode<Pool>(json.encode(names))
}

fn Names.mend(edit self) -> List<Clash> {
  var clashes = number_repeats(edit @ships, "ships")
  clashes.append(unite_owners(edit @ships))
  clashes.append(number_repeats(edit @ports, "ports"))
  clashes.append(number_repeats(edit @voyages, "voyages"))
  clashes.append(number_repeats(edit @weightings, "weightings"))
  clashes
}

// The first record keeps the name, and each later one gets a number, as in "Niger Star (2)".
fn number_repeats(edit records: Map<Id, Named>, kind: Str) -> List<Clash> {
  var taken = Set.of(records.values().map(record => unicode.name_key(record.name)))
  var seen = Set<Text>(), clashes = List<Clash>()
  for _, edit record in records {
    if seen.add(unicode.name_key(record.name)) { continue }
    clashes.push(:same_name(kind, record.name))
    var number = 2
    while not taken.add(unicode.name_key(numbered(record.name, number))) { number += 1 }
    record.name = numbered(record.name, number)
  }

  clashes
}

// A long name is cut, to leave room for the number.
fn numbered(name: Str, number: Int) -> Name { "{name.trim().first_bytes(70)} ({number})" }

// Each owner is spelled as on their first ship.
fn unite_owners(edit ships: Map<Id, Named>) -> List<Clash> {
  var spellings = Map<Text, Name>(), clashes = List<Clash>()
  for _, edit ship in ships {
    owner = ship.owner else continue
    first = spellings.get_or_insert(unicode.name_key(owner), owner)
    if first != owner { clashes.push(:two_spellings(first, owner)) }
    ship.owner = first
  }

  clashes
}
