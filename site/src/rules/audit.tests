import json { Json }
import ./dues { dues_in }
import ./pool { Pool }
import ./reading { Fault, read_file, read_stored }
import ./renaming { Rename }
import ./samples { close, fault_in, january, small_pool }
import ./units { Name }

// February and March each close with a correction of January, and March with one of February too.
fn three_months() -> Pool {
  var pool = small_pool()
  close(edit pool)
  february = pool.period
  pool.earnings = 500
  pool.correct_earnings(january, 2_000_000)
  close(edit pool)
  pool.correct_earnings(january, -3)
  pool.correct_earnings(february, 900)
  close(edit pool)
  pool
}

data Books is Json { closed: List<ClosedPeriod> }

// The history is the last field in a pool's file.
fn with_books(pool: Pool, history: List<ClosedPeriod>) -> Text {
  written = json.encode(Books { closed: pool.closed })
  json.encode(pool).replace(written[1..], json.encode(Books { closed: history })[1..])
}

fn move_a_cent(edit settlement: Settlement) {
  settlement.entries[0].amount += 0.01
  settlement.entries[1].amount -= 0.01
}

test "a statement that's been tampered with is refused, in a file as in the browser" {
  pool = three_months()
  expect read_file(with_books(pool, pool.closed)) == pool

  var history = copy pool.closed
  edit march = history[2].statement
  match each(0..14) {
    0 => march.shares.earnings += 0.01
    1 => march.shares.entries[2].amount += 0.01
    2 => move_a_cent(edit march.shares)
    3 => march.shares.entries[1].ship = 1
    4 => march.corrections[0].earnings += 0.01
    5 => move_a_cent(edit march.corrections[1])
    6 => march.corrections[0].entries[0].days = 1
    7 => march.corrections[0].entries[0].owner = "Cy"
    8 => march.corrections[0].entries[0].points = 1
    9 => _ = march.corrections[0].entries.pop()
    10 => march.corrections.reverse()
    11 => march.corrections[1] = Settlement { ..march.shares }
    12 => history[1].statement.corrections.clear()
    else => march.shares = Settlement { ..march.shares, earnings: 1, entries: [] }
  }

  text = with_books(pool, history)
  expect read_stored(text) is none
  expect fault_in(text) == Fault.history(:does_not_add_up(pool.closed[2].period()))
}

test "periods that share a day, or are out of order, are refused" {
  pool = three_months()
  (first, second, third) = (pool.closed[0], pool.closed[1], pool.closed[2])
  text = each(
    json.encode(pool).replace("2027-04-01", "2027-03-31"),
    json.encode(pool).replace("2027-03-01", "2027-02-28"),
    with_books(pool, [first, first, second, third]),
    with_books(pool, [second, first, third]),
  )

  expect read_stored(text) is none
  expect fault_in(text) is some(:history(:overlap(_, _)))
}

test "a file is refused if a closed period's money or one of its ships' days are left nowhere" {
  var pool = three_months()
  for id in 1..=3 { pool.remove_ship(id) }
  var history = copy pool.closed
  history[0].kept_days = match each(0..3) {
    0 => Map.of([1, 2, 3], id => (id, 0))
    1 => Map.of([1, 2], id => (id, 31))
    else => Map()
  }

  expect read_file(json.encode(pool)) == pool and fault_in(with_books(pool, history)) is not none
}

type Few = Int where 0 <= it <= 3
type Days = Int where 0 <= it <= 28
type Edit = keep_days(ship: Few, days: Days) | rename(from: Few, to: Few)

const owners: List<Name> = ["Ann", "Bo", " bO", "Cy"]

test "however its kept days and renames are edited, a pool that opens pays the right owners" (
  has_lost_a_ship: Bool,
  period: Few,
  edits: [Edit; 2],
) {
  var saved = three_months()
  if has_lost_a_ship { saved.remove_ship(1) }
  var history = copy saved.closed
  edit edited = history[min(period, 2)]
  for one in edits {
    match one {
      :keep_days(ship, days) => edited.kept_days[ship] = days
      :rename(from, to) => edited.renamed.push(Rename { from: owners[from], to: owners[to] })
    }
  }

  text = with_books(saved, history)
  pool = read_file(text) catch fault {
    expect fault is :history(_) and read_stored(text) is none
    return
  }

  expect read_stored(text) == pool
  for closed in pool.closed {
    expect dues_in([closed.statement_now()]).size == dues_in([closed.statement]).size
    for ship in pool.ships.keys() {
      expect closed.days_of(ship, pool.spells.values())
        == closed.period().days_in_service(pool.spells_of(ship))
    }
  }
}

test "in an earlier version's file, days can only be kept for a ship that may have returned" {
  pool = three_months()
  var history = copy pool.closed
  ship: Id = each(1, 2, 3)
  history[0].kept_days[ship] = 5
  text = with_books(pool, history)
  expect fault_in(text) is not none

  // Only the last ship can have been entered since the others.
  earlier = text.replace(`,"returned":[]`, "")
  if ship == 3 {
    expect fault_in(earlier) is none
  } else {
    expect fault_in(earlier) == Fault.history(:keeps_days_of(pool.ships[ship].name))
  }
}
