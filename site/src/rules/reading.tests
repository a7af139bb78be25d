import ./example { example_pool }
import ./mending { Mendable }
import ./reckoning { reckon }
import ./samples { fault_in }
import ./ships { Particulars, Ship }
import ./unknown_fields { full_pool }

// The example as a file, in which one name has been changed to another.
fn edited(from: Str, to: Str) -> Text {
  json.encode(example_pool()).replace("\"{from}\"", "\"{to}\"")
}

fn mended(text: Str) -> Pool { read_stored(text) else panic("only its names are wrong") }

test "a file in which two records share a name is refused, and the name is given" {
  (kind, from, to) = each(
    ("ships", "Little Egret", "Niger Star"),
    ("ships", "Little Egret", "niger star "),
    ("ports", "Dublin", "LAGOS"),
    ("voyages", "Baltic winter", "Gulf diesel"),
    ("weightings", "Hard winter", "Pool agreement"),
  )

  expect json.try_decode<Pool>(edited(from, to)) is none
  expect fault_in(edited(from, to)) == Fault.clash(:same_name(kind, to))
  expect json.encode(mended(edited(from, to))) == edited(from, "{to.trim()} (2)")
}

test "a file that spells an owner in two ways is refused" {
  text = edited("Lim Brothers", "KALLIS MARITIME")
  expect json.try_decode<Pool>(text) is none
  expect fault_in(text) == Fault.clash(:two_spellings("Kallis Maritime", "KALLIS MARITIME"))
  expect json.encode(mended(text)) == edited("Lim Brothers", "Kallis Maritime")
}

test "names that only look alike are mended, in a file as in the browser" {
  (from, to, after) = each(
    ("Little Egret", "Niger  Star", "Niger  Star (2)"),
    ("Dublin", "New\u{a0}York", "New\u{a0}York (2)"),
    ("Baltic winter", "Gulf die\u{ad}sel", "Gulf die\u{ad}sel (2)"),
    ("Hard winter", "Pool  agreement", "Pool  agreement (2)"),
    ("Okafor Lines", "Lim  Brothers", "Lim Brothers"),
  )

  expect json.encode(mended(edited(from, to))) == edited(from, after)
  expect read_file(edited(from, to)) == mended(edited(from, to))
}

test "a sound pool is read as it is, and one with any other fault isn't read" {
  text = json.encode(example_pool())
  expect read_file(text) == example_pool() and read_stored(text) == example_pool()

  lost_port = edited("Dublin", "Lagos").replace(`"discharge_port":7`, `"discharge_port":70`)
  expect read_stored(lost_port) is none and read_stored("damaged") is none
}

test "a number that's in use is skipped, and a long name still fits" {
  long = "é".repeat(40)
  text = edited("Aegean Atlas", "Tern")
    .replace("Aegean Titan", "tern")
    .replace("Arctic Tern", "Tern (2)")
    .replace("Sooty Tern", "TERN")
    .replace("Jade Orchid", long)
    .replace("Coral Orchid", long)
  expect mended(text).ships.values()[..6].map(ship => "{ship.name}")
    == ["Tern", "tern (3)", "Tern (2)", "TERN (4)", long, "{"é".repeat(35)} (2)"]
}

test "whatever its ships are called, a mended pool pays each the same" (names: List<Name>) {
  var saved = json.decode<Mendable>(json.encode(example_pool()))
  for id, edit ship in saved.ships {
    ship.name = names.get(id % 3) else ship.name
    ship.owner = names.get(id) else ship.owner
  }

  (before, after) = (example_pool(), mended(json.encode(saved)))
  expect reckon(after, after.weights).lines.map(line => line.payout)
    == reckon(before, before.weights).lines.map(line => line.payout)
}

type Stranger = made_up(Text) | misplaced

test "a file is refused for an unknown field in any of its objects, though the browser's pool isn't" (
  stranger: Stranger,
  value: json.Sample,
  place: u8,
  needs_mending: Bool,
  has_history: Bool,
) {
  file = json.encode(if has_history { full_pool() } else { example_pool() })
    .replace("Little Egret", if needs_mending { "Niger  Star" } else { "Great Egret" })
  var pieces = file.split('{').list().map(piece => "{piece}")
  edit object = pieces[1 + Int(place) % (pieces.size - 1)]
  field: Text = match stranger {
    :made_up(letters) => "{letters}?"
    :misplaced => if object.contains("owner") { "dues" } else { "owner" }
  }

  object = "{json.quote(field)}:{value.tree().json()},{object}"
  text = pieces.join("\{")
  expect fault_in(text) == Fault.unknown_field(field)

  // Mending reads any record's "owner" as a name, so it needn't pass over one that isn't.
  if not (needs_mending and field == "owner") { expect read_stored(text) == mended(file) }
}

test "every file that the page saves opens, whatever is in it" (
  particulars: Particulars,
  name: Name,
  benchmark_id: Id?,
) {
  var pool = example_pool()
  pool.put_ship(Ship { id: 9, name: "Auk", owner: name, particulars })
  pool.benchmark_id = benchmark_id
  expect read_file(json.encode(pool)) == pool
}

test "a field that has a default may be left out, or be null" {
  (field, value) = each(("banned_from", "[]"), ("is_ice_class", "false"), ("has_ice", "false"))
  text = json.encode(example_pool())
  shorter =
    text.replace(",\"{field}\":{value}", if each(false, true) { ",\"{field}\":null" } else { "" })
  expect shorter != text and read_file(shorter) == example_pool()
}

test "a misspelled field is named, even if it's needed or the file has other faults" {
  text = edited("capacity", "capcity").replace(`"id":0`, `"id":-1`)
  expect fault_in(text) == Fault.unknown_field("capcity")

  deep = edited("fuel_price", "x\":{"[".repeat(5000)}{"]".repeat(5000)},\"fuel_price")
  expect fault_in(deep) == Fault.unknown_field("x")
}
