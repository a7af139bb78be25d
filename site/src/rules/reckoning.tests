import ./samples { small_pool, spell }
import ./service { Spell }
import ./ships { Particulars }

fn current(pool: Pool) -> Reckoning { reckon(pool, pool.weights) }

test "a reckoning worked out by hand" {
  var pool = small_pool()
  pool.put_spell(Spell { ..spell("2027-01-01", "2027-01-11"), ship: 3 })
  reckoning = current(pool)
  expect reckoning.basis is :points_and_days
  expect reckoning.lines.map(line => line.rating) == [27_500, 28_250, 27_500]
  expect reckoning.lines.map(line => line.points) == [99.10, 101.80, 99.10]
  expect reckoning.lines.map(line => Int(line.days)) == [31, 31, 20]

  // The point-days are 3,072.1, 3,155.8 and 1,982, which come to 8,209.9.
  expect reckoning.lines.map(line => line.payout) == [374_194.57, 384_389.58, 241_415.85]
  expect reckoning.by_owner().keys() == ["Ann", "Bo"]
  expect reckoning.by_owner().values() == [615_610.42, 384_389.58]
}

test "weight on a voyage moves money to the owners who can sail it" {
  pool = small_pool()
  var shallow_only = Weights()
  shallow_only[1] = 100
  gains = reckon(pool, shallow_only).gains_over(current(pool))
  expect gains.values() == [339_333.33, -339_333.33]
}

test "with no weights, days alone decide" {
  reckoning = reckon(small_pool(), Map())
  expect reckoning.basis is :days_alone
  expect reckoning.lines.map(line => line.payout) == [333_333.34, 333_333.33, 333_333.33]
}

test "with every ship laid up, nobody is paid" {
  var pool = small_pool()
  for id in 1..=3 {
    pool.put_spell(Spell { ..spell("2026-01-01", "2028-01-01"), id, ship: id })
  }

  expect current(pool).basis is :unpaid
  expect current(pool).by_owner().values() == [0, 0]
}

test "one owner's gain is the others' loss" (fleet: List<Particulars>, first: u8, second: u8) {
  var pool = small_pool()
  for i, particulars in fleet {
    pool.put_ship(Ship { id: 10 + i, name: "Ship {i}", owner: "Owner {i % 3}", particulars })
  }

  before = current(pool)
  pool.set_weight(1, first % 101)
  pool.set_weight(2, second % 101)
  expect current(pool).gains_over(before).values().sum() == 0
}
