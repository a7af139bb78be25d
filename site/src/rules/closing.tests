import json
import ./pool { Refusal }
import ./reading { read_file }
import ./samples { close, day, handy, january, small_pool, spell }
import ./service { Period, Spell }
import ./ships { Ship }

test "a close fixes the statement, and opens the next period with all else as it was" {
  var pool = small_pool()
  pool.put_spell(Spell { ..spell("2027-01-01", "2027-01-11"), ship: 3 })
  pool.save_weighting(1, "Even", pool.weights)
  before = copy pool
  close(edit pool)

  statement = pool.closed[0].statement
  expect statement.weighting == "Even" and statement.fuel_price == 500
  expect statement.weights.map(one => "{one.voyage} {one.weight}")
    == ["Crossing 50", "Long haul 50"]
  expect statement.shares.period == january and statement.shares.earnings == 1_000_000
  expect statement.shares.entries.map(
    one => "{one.name} {one.owner} {one.points} {one.days} {one.amount}"
  )
    == [
      "Auk Ann 99.10 31 374194.57",
      "Brute Bo 101.80 31 384389.58",
      "Crake Ann 99.10 20 241415.85",
    ]

  expect pool.period == Period { first: day("2027-02-01"), last: day("2027-02-28") }
  expect pool.earnings == 0 and pool.ships == before.ships and pool.spells == before.spells
  expect read_file(json.encode(pool)) == pool
}

test "a close is refused if anything on the statement has changed since it was shown" {
  var pool = small_pool()
  shown = closing_statement(pool)
  match each(0..8) {
    0 => pool.earnings += 0.01
    1 => pool.fuel_price = 501
    2 => for voyage in 1..=2 { pool.set_weight(voyage, 25) }
    3 => pool.save_weighting(1, "Even", pool.weights)
    4 => pool.put_ship(Ship { id: 1, name: "Auk", owner: "Cy", particulars: handy })
    5 => pool.put_spell(spell("2027-01-31", "2027-02-01"))
    6 => pool.set_period(Period { first: day("2027-03-01"), last: day("2027-03-31") })
    else => close(edit pool)
  }

  before = copy pool
  expect pool.close(shown) fails Refusal.statement_changed
  expect pool == before
}

test "a change that isn't on the statement doesn't stop its close" {
  var pool = small_pool()
  shown = closing_statement(pool)
  pool.put_spell(spell("2027-02-01", "2027-02-02"))
  expect pool.close(shown) succeeds
}

test "with no ship in service, a period closes only if it has neither earned nor lost" {
  var pool = small_pool()
  for id in 1..=3 {
    if each(false, true) {
      pool.remove_ship(id)
    } else {
      pool.put_spell(Spell { ..spell("2027-01-01", "2027-01-31"), id, ship: id })
    }
  }

  pool.earnings = each(0.01, -0.01)
  expect close(edit pool) fails Refusal.no_ship_in_service(january)
  pool.earnings = 0
  expect close(edit pool) succeeds
}

test "the open period stays after every closed one, and may leave a gap" {
  var pool = small_pool()
  close(edit pool)
  for (first, last) in [("2027-01-31", "2027-02-28"), ("2026-11-01", "2026-11-30")] {
    expect pool.set_period(Period {
      first: day(first),
      last: day(last),
    }) fails Refusal.not_after_closed(january)
  }

  expect pool.set_period(Period { first: day("2027-02-01"), last: day("2027-02-01") }) succeeds
  expect pool.set_period(Period { first: day("9999-12-01"), last: day("9999-12-31") }) succeeds
  expect close(edit pool) fails Refusal.no_next_period
}

test "a pool that was saved before there was a history opens with none" {
  text = json.encode(small_pool())
  older = text.replace(`,"closed":[]`, "")
  expect older != text and read_file(older) == small_pool()
}
