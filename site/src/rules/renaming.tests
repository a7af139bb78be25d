import json
import ./closing { closing_statement }
import ./dues { Due, adjustments_in, dues_in, dues_in_year }
import ./pool { Pool }
import ./reading { read_file, read_stored }
import ./samples { close, fault_in, handy, january, rename, small_pool }
import ./ships { Ship }

fn totals(dues: Map<Text, Due>) -> List<Text> {
  dues.values().map(due => "{due.owner} {due.total()}")
}

fn due_now(pool: Pool) -> List<Text> { totals(dues_in([closing_statement(pool)])) }

// January paid Ann $620 and Bo, whose ship has no points, nothing. Ann has since been given $20
// more of it, and February has earned $100.
fn corrected_pool() -> Pool {
  var pool = small_pool()
  pool.set_weight(2, 0)
  pool.earnings = 620
  close(edit pool)
  pool.correct_earnings(january, 640)
  pool.earnings = 100
  pool
}

test "a renamed owner has one total under the new name, and no closed statement changes" {
  var pool = corrected_pool()
  statement = copy pool.closed[0].statement
  name: Name = each("Anna", "ANN")
  rename(edit pool, "Ann", name)
  expect pool.owners() == [name, "Bo"] and pool.closed[0].statement == statement
  expect due_now(pool) == ["{name} 120.00", "Bo 0.00"]
  expect adjustments_in(closing_statement(pool)).map(one => one.entry.owner) == [name, name]
  expect totals(dues_in_year(pool.closed, 2027)) == ["{name} 620.00", "Bo 0.00"]

  close(edit pool)
  rename(edit pool, name, "Annie")
  expect totals(dues_in_year(pool.closed, 2027)) == ["Annie 740.00", "Bo 0.00"]
  expect read_file(json.encode(pool)) == pool
}

test "a ship that's given the old name has another owner, whose own rename leaves the first alone" {
  var pool = corrected_pool()
  rename(edit pool, "Ann", "Anna")
  pool.put_ship(Ship { ..pool.ships[3], owner: "Ann" })
  expect due_now(pool) == ["Anna 70.00", "Bo 0.00", "Ann 50.00"]

  // February's statement is the second Ann's, and January's the first's.
  close(edit pool)
  expect totals(dues_in_year(pool.closed, 2027)) == ["Anna 690.00", "Bo 0.00", "Ann 50.00"]
  rename(edit pool, "Ann", "Cy")
  rename(edit pool, "Anna", "Ann")
  expect totals(dues_in_year(pool.closed, 2027)) == ["Ann 690.00", "Bo 0.00", "Cy 50.00"]
  expect read_file(json.encode(pool)) == pool
}

test "a rename reaches the spellings that an owner had in earlier statements" {
  var pool = corrected_pool()
  for id in [1, 3] { pool.remove_ship(id) }
  pool.put_ship(Ship { id: 4, name: "Dunlin", owner: "AN\u{ad}N", particulars: handy })
  close(edit pool)
  rename(edit pool, "AN\u{ad}N", "Anna")
  expect totals(dues_in_year(pool.closed, 2027)) == ["Bo 0.00", "Anna 740.00"]
}

test "another owner's name is refused, for as long as they have a ship or a total" {
  var pool = corrected_pool()
  expect rename(edit pool, "Ann", "b\u{200b}O") fails :name_of_owner
  rename(edit pool, "Bo", "Bob")
  pool.remove_ship(2)
  expect rename(edit pool, "Ann", "BOB") fails :name_of_past_owner
  expect rename(edit pool, "Bob", "Rob") fails :owner_has_no_ship

  // Bo's first name is free, and so is that of an owner who came and went between closes.
  pool.put_ship(Ship { id: 4, name: "Dunlin", owner: "Cy", particulars: handy })
  pool.remove_ship(4)
  name: Name = each("Bo", "Cy")
  rename(edit pool, "Ann", name)
  expect totals(dues_in_year(pool.closed, 2027)) == ["{name} 620.00", "Bob 0.00"]
}

test "a file that sends an adjustment to another owner by its renames is refused" {
  var pool = corrected_pool()
  rename(edit pool, "Ann", "Anna")
  close(edit pool)
  text = json.encode(pool).replace(`"to":"Anna"`, `"to":"Bo"`)
  expect fault_in(text) is not none and read_stored(text) is none
}

test "a history that was saved before owners could be renamed still opens" {
  var pool = corrected_pool()
  close(edit pool)
  text = json.encode(pool).replace(`,"renamed":[]`, "").replace(`,"renames":[]`, "")
  expect not text.contains("rename") and read_file(text) == pool
}
