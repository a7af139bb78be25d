// Finds a field in a pool's JSON that the page never writes. `json.decode_strict` won't do here,
// since it stops at the first fault of any kind, and takes a null for one.
import json
import ./closing { closing_statement }
import ./example { example_pool }
import ./pool { Pool }
import ./renaming { Rename }

pub fn first_unknown_field(document: json.Doc) -> Text? {
  written = json.parse(json.encode(full_pool())) catch _ { panic("a pool is written as JSON") }
  known = Set.of(fields_in(written.root(), ""))
  fields_in(document.root(), "").first_where(field => not known.has(field))?.name
}

// A field is known if the page writes it for this pool, so no optional in it may be none, and each
// kind of record has to be there.
pub fn full_pool() -> Pool {
  var pool = example_pool()
  pool.benchmark_id = 1
  first = pool.period
  {
    pool.close(closing_statement(pool))
    pool.correct_earnings(first, 0)
    pool.close(closing_statement(pool))
    pool.rename_owner(Rename { from: pool.owners()[0], to: "Another name" })
  } catch _ {
    panic("the example can be closed, corrected and renamed")
  }

  pool
}

// `within` is the name of the field that holds its record.
data Field { within: Text, name: Text }

// The parser limits how deep this goes.
fn fields_in(node: json.Node, within: Str) -> List<Field> {
  var found = List<Field>()
  match node.value() {
    :list(items) => for item in items { found.append(fields_in(item, within)) }
    :object(members) => for member in members {
      found.push(Field { within, name: member.name })
      found.append(fields_in(member.value, member.name))
    }
    else => {}
  }

  found
}
