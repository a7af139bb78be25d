// The pool's rules, proved of the reckoning for every pool and every weighting.
import json
import ./cents { are_odd_cents_fair, split }
import ./pool { Pool, Weighting, Weights }
import ./profit { earns_as_well }
import ./rating { a_better_ship_is_never_rated_lower, points, rating }
import ./reckoning { reckon }
import ./service { working_days }
import ./ships { Particulars, may_enter }

pub proof fn every_ship_has_a_line(pool: Pool, weights: Weights) {
  claim reckon(pool, weights).lines.map(line => line.ship) == pool.ships.values()
}

// The one exception is a period in which no ship was in service, when the next rule forbids paying.
pub proof fn payouts_equal_earnings(pool: Pool, weights: Weights) {
  spec reckoning = reckon(pool, weights)
  spec paid = reckoning.lines.sum(line => line.payout.units)
  claim (reckoning.basis is :unpaid) == reckoning.lines.all(line => line.days == 0)
  claim reckoning.basis is :unpaid or paid == pool.earnings.units
}

pub proof fn days_out_of_service_earn_nothing(pool: Pool, weights: Weights) {
  spec lines = reckon(pool, weights).lines
  claim lines.all(line => line.days == working_days(pool.period, pool.spells_of(line.ship.id)))
  claim lines.all(line => line.days > 0 or line.payout == 0)
}

// Each payout is less than a cent from the ship's exact share by points times days in service.
pub proof fn payouts_follow_points_and_days(pool: Pool, weights: Weights) {
  spec reckoning = reckon(pool, weights)
  spec whole = reckoning.lines.sum(line => line.points.units * line.days)
  claim (reckoning.basis is :points_and_days)
    == (pool.earnings >= 0 and reckoning.lines.any(line => line.points > 0 and line.days > 0))
  claim if reckoning.basis is :points_and_days {
    every line in reckoning.lines {
      exact = pool.earnings.units * line.points.units * line.days
      (line.payout.units * whole - exact).abs() < whole
    }
  }

  prove whole == reckoning.lines.map(line => line.points.units * line.days).sum()
}

// If no ship in service has points, each payout is less than a cent from her share by days alone.
pub proof fn without_points_payouts_follow_days(pool: Pool, weights: Weights) {
  spec reckoning = reckon(pool, weights)
  spec whole = reckoning.lines.sum(line => line.days)
  claim (reckoning.basis is :days_alone)
    == (pool.earnings >= 0
      and reckoning.lines.any(line => line.days > 0)
      and reckoning.lines.all(line => line.days == 0 or line.points == 0))
  claim if reckoning.basis is :days_alone {
    every line in reckoning.lines {
      (line.payout.units * whole - pool.earnings.units * line.days).abs() < whole
    }
  }
}

// Each bill is less than a cent from the ship's exact share of the loss by days in service.
pub proof fn bills_follow_days(pool: Pool, weights: Weights) {
  spec reckoning = reckon(pool, weights)
  spec whole = reckoning.lines.sum(line => line.days)
  claim (reckoning.basis is :loss_by_days)
    == (pool.earnings < 0 and reckoning.lines.any(line => line.days > 0))
  claim if reckoning.basis is :loss_by_days {
    every line in reckoning.lines {
      (line.payout.units * whole - pool.earnings.units * line.days).abs() < whole
    }
  }
}

// No owner can shift a loss onto the others. These two pools may differ in all but the loss, which
// ships there are and their days, and so in any ban, particular, voyage, weight or price of fuel.
pub proof fn only_days_change_a_bill(
  pool: Pool,
  weights: Weights,
  other: Pool,
  other_weights: Weights,
) {
  require pool.earnings < 0 and other.earnings == pool.earnings
  require other.ships.keys() == pool.ships.keys()
  require other.period == pool.period and identical(other.spells, pool.spells)

  spec lines = reckon(pool, weights).lines
  spec other_lines = reckon(other, other_weights).lines
  claim other_lines.size == lines.size
  claim every i, line in lines { other_lines[i].payout == line.payout }

  // Both pools have the same days, and each splits the same loss by those.
  prove other.ships.values().map(ship => ship.id) == pool.ships.values().map(ship => ship.id)
  a_loss_is_split_by_days(pool, weights)
  a_loss_is_split_by_days(other, other_weights)
  if reckon(pool, weights) returns _ and reckon(other, other_weights) returns _ {
    days = lines.map(line => Int(line.days))
    other_days = other_lines.map(line => Int(line.days))
    prove other_days == days
    prove other_days.sum() == days.sum()
    if days.sum() > 0 {
      equal_weights_split_alike(-pool.earnings.units, days, other_days)
      prove every i, line in lines { -line.payout.units == split(-pool.earnings.units, days)[i] }
      prove every i, line in other_lines {
        -line.payout.units == split(-other.earnings.units, other_days)[i]
      }

      prove split(-pool.earnings.units, days) == split(-pool.earnings.units, other_days)
    }
  }
}

proof fn equal_weights_split_alike(total: Size, weights: [Int], others: [Int]) {
  require weights.all(weight => weight >= 0) and weights.sum() > 0 and others == weights
  claim split(total, weights) == split(total, others)
}

proof fn a_loss_is_split_by_days(pool: Pool, weights: Weights) {
  require pool.earnings < 0

  spec lines = reckon(pool, weights).lines
  spec days = lines.map(line => Int(line.days))
  claim every i, line in lines {
    -line.payout.units == if days.sum() > 0 { split(-pool.earnings.units, days)[i] } else { 0 }
  }
}

// An odd cent goes to the ship that rounding cost the most, or else to the one that was entered
// first. So does an odd cent of a loss.
pub proof fn odd_cents_go_where_rounding_cost_most(pool: Pool, weights: Weights) {
  spec reckoning = reckon(pool, weights)
  spec paid = reckoning.lines.map(line => line.payout.units.abs())
  spec stakes = reckoning.lines.map(line => {
    if reckoning.basis is :points_and_days { line.points.units * line.days } else { line.days }
  })

  claim reckoning.basis is :unpaid or are_odd_cents_fair(paid, pool.earnings.units.abs(), stakes)
}

// No ship is billed when the pool has earned, or paid when it has lost.
pub proof fn payouts_have_the_sign_of_the_earnings(pool: Pool, weights: Weights) {
  claim every line in reckon(pool, weights).lines {
    (pool.earnings < 0 or line.payout >= 0) and (pool.earnings > 0 or line.payout <= 0)
  }
}

// The exception is an odd cent that goes to an earlier ship. So sisters with the same days are a
// cent apart at most.
pub proof fn more_points_and_days_never_get_a_smaller_share(pool: Pool, weights: Weights) {
  spec lines = reckon(pool, weights).lines
  claim every i, a in lines {
    every j, b in lines {
      if a.points >= b.points and a.days >= b.days {
        a.payout.units.abs() >= b.payout.units.abs() - (if i > j { 1 } else { 0 })
      }
    }
  }
}

// The claims of `rating` and `points` say what those are, and that a barred voyage counts as 0.
pub proof fn points_come_from_the_basket(pool: Pool, weights: Weights) {
  spec lines = reckon(pool, weights).lines
  spec basket = pool.basket(weights)
  claim lines.all(line => line.rating == rating(line.ship.particulars, basket, pool.fuel_price))
  claim lines.map(line => line.points) == points(lines.map(line => line.rating))
}

pub proof fn a_ship_that_is_barred_everywhere_has_no_points(pool: Pool, weights: Weights) {
  claim every line in reckon(pool, weights).lines {
    ship = line.ship.particulars
    can_trade = any item in pool.basket(weights) {
      may_enter(ship, item.route.from) and may_enter(ship, item.route.to)
    }

    can_trade or line.points == 0
  }
}

// Two ships look the same on the page, which shows their bans in no order of their own, and doesn't
// show a ban by a port that has been removed.
spec fn look_the_same(a: Particulars, b: Particulars, pool: Pool) -> Bool {
  Particulars { ..a, banned_from: [] } == Particulars { ..b, banned_from: [] }
    and every id, _ in pool.ports { a.banned_from.has(id) == b.banned_from.has(id) }
}

pub proof fn identical_ships_get_identical_points(pool: Pool, weights: Weights) {
  spec lines = reckon(pool, weights).lines
  claim every a in lines {
    every b in lines {
      not look_the_same(a.ship.particulars, b.ship.particulars, pool) or a.points == b.points
    }
  }

  a_better_ship_never_gets_fewer_points(pool, weights)
}

// She has the same speed, carries as much, burns no more, and can enter each port that the other
// can.
spec fn is_as_good(ship: Particulars, other: Particulars, pool: Pool) -> Bool {
  earns_as_well(ship, other)
    and every _, port in pool.ports { may_enter(ship, port) or not may_enter(other, port) }
}

pub proof fn a_better_ship_never_gets_fewer_points(pool: Pool, weights: Weights) {
  spec lines = reckon(pool, weights).lines
  claim every a in lines {
    every b in lines {
      if is_as_good(a.ship.particulars, b.ship.particulars, pool) {
        a.rating >= b.rating and a.points >= b.points
      }
    }
  }

  prove every a in lines {
    every b in lines {
      if is_as_good(a.ship.particulars, b.ship.particulars, pool) { a.rating >= b.rating }
    }
  } by {
    a_better_ship_is_never_rated_lower(
      a.ship.particulars,
      b.ship.particulars,
      pool.basket(weights),
      pool.fuel_price,
    )
  }
}

pub proof fn a_higher_rating_never_gets_fewer_points(pool: Pool, weights: Weights) {
  spec lines = reckon(pool, weights).lines
  claim every a in lines {
    every b in lines { a.rating > b.rating or a.points <= b.points }
  }
}

// Between any two weightings, each owner has a gain or a loss, and those cancel out.
pub proof fn one_owners_gain_is_the_others_loss(pool: Pool, weights: Weights, benchmark: Weights) {
  spec gains = reckon(pool, weights).gains_over(reckon(pool, benchmark))
  claim every _, ship in pool.ships { gains.has(ship.owner) }
  claim gains.values().sum(gain => gain.units) == 0

  payouts_equal_earnings(pool, weights)
  payouts_equal_earnings(pool, benchmark)
  every_ship_has_a_line(pool, weights)
  every_ship_has_a_line(pool, benchmark)
  days_out_of_service_earn_nothing(pool, weights)
  days_out_of_service_earn_nothing(pool, benchmark)
}

// The page names a saved weighting as the one in use only if it gives the same reckoning.
pub proof fn a_weighting_in_use_pays_the_same(pool: Pool, weighting: Weighting) {
  require pool.is_using(weighting)
  claim reckon(pool, weighting.weights) == reckon(pool, pool.weights)

  prove pool.basket(weighting.weights) == pool.basket(pool.weights)
}

// The order of the ships is kept too, since that can decide an odd cent.
pub proof fn a_saved_pool_reads_back(pool: Pool) {
  claim if json.encode(pool) returns text {
    if json.try_decode<Pool>(text) returns opened { json.is_copy(opened, pool) }
  }
}
