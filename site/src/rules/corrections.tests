import json
import ./audit { first_that_does_not_add_up }
import ./books { ClosingStatement }
import ./pool { Pool, Refusal }
import ./reading { read_file }
import ./samples { close, handy, january, small_pool, spell }
import ./ships { Ship }
import ./units { Id }

// With these weights Ann's two ships have 150 points each, and Bo's none.
fn closed_january() -> Pool {
  var pool = small_pool()
  pool.set_weight(2, 0)
  pool.earnings = 620
  close(edit pool)
  pool
}

// Returns each ship's days and adjustment.
fn due(pool: Pool) -> Text {
  entries = corrections_due(pool.closed, pool.spells.values()).flat_map(one => one.entries)
  entries.map(entry => "{entry.days}: {entry.amount}").join(", ")
}

fn take_out(edit pool: Pool, ship: Id, last: Str) {
  pool.put_spell(Spell { ..spell("2027-01-01", last), id: ship, ship })
}

test "an adjustment is the new share, less the payout and the adjustments that are closed" {
  var pool = closed_january()
  expect due(pool) == ""
  pool.correct_earnings(january, 720.01)
  expect due(pool) == "31: 50.01, 31: 0.00, 31: 50.00"
  close(edit pool)
  expect due(pool) == ""
  pool.correct_earnings(january, 620)
  expect due(pool) == "31: -50.01, 31: 0.00, 31: -50.00"
  close(edit pool)
  pool.correct_earnings(january, -93)
  expect due(pool) == "31: -341.00, 31: -31.00, 31: -341.00"
  expect read_file(json.encode(pool)) == pool
}

test "days alone decide once a correction leaves no ship in service with points" {
  var pool = closed_january()
  take_out(edit pool, 1, "2027-01-31")
  expect due(pool) == "0: -310.00, 31: 0.00, 31: 310.00"
  take_out(edit pool, 3, "2027-01-31")
  expect due(pool) == "0: -310.00, 31: 620.00, 0: -310.00"
  expect take_out(edit pool, 2, "2027-01-31") fails Refusal.no_ship_in_service(january)

  pool.correct_earnings(january, 0)
  take_out(edit pool, 2, "2027-01-31")
  expect due(pool) == "0: -310.00, 0: 0.00, 0: -310.00"
  expect pool.correct_earnings(january, -0.01) fails Refusal.no_ship_in_service(january)
  expect pool.correct_earnings(pool.period, 1) fails Refusal.not_closed
}

// A form that's open as another tab removes her can put her back under the same id.
test "a removed ship keeps the days that she last had, even if she comes back" {
  var pool = closed_january()
  take_out(edit pool, 1, "2027-01-11")
  before = due(pool)
  expect before == "20: -66.86, 31: 0.00, 31: 66.86"
  for _ in 0..2 {
    pool.remove_ship(1)
    expect due(pool) == before
    pool.put_ship(Ship { id: 1, name: "Auk", owner: "Ann", particulars: handy })
    take_out(edit pool, 1, "2027-01-02")
    expect due(pool) == before
  }
}

test "the greatest loss can be corrected to the greatest gain, and back" {
  var pool = small_pool()
  for id in 2..=3 { pool.remove_ship(id) }
  pool.earnings = -1_000_000_000_000
  close(edit pool)
  pool.correct_earnings(january, 1_000_000_000_000)
  expect due(pool) == "31: 2000000000000.00"
  close(edit pool)
  pool.correct_earnings(january, -1_000_000_000_000)
  expect due(pool) == "31: -2000000000000.00"
}

test "the most that can be entered is corrected among a thousand ships without overflow" {
  set_time_limit(120s)
  entries = List.filled_by(1000, i => {
    Entry {
      ship: i,
      name: "No. {i}",
      owner: "Ann",
      points: if i == 0 { 100_000 } else { 0 },
      days: 31,
      amount: -1_000_000_000,
    }
  })

  shares = Settlement { period: january, earnings: -1_000_000_000_000, entries }
  statement = ClosingStatement {
    weighting: none,
    weights: [],
    fuel_price: 500,
    shares,
    corrections: [],
  }

  history = [ClosedPeriod { statement, earnings: 1_000_000_000_000 }]
  expect first_that_does_not_add_up(history) is none
  expect corrections_due(history, [])[0].entries.map(entry => Usd(entry.amount))
    == [Usd(1_001_000_000_000)] + List<Usd>.filled(999, 1_000_000_000)
}
