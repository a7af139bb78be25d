// What's proved of every pool that has had an owner renamed.
import ./corrections { cents_owed, cents_paid }
import ./names { is_same_name }
import ./owners { can_rename, is_fleet_renamed, is_history_renamed, is_on_record }
import ./pool { Pool, Weights }
import ./promises { points_come_from_the_basket }
import ./reckoning { Line, reckon }
import ./renaming { Rename }
import ./sharing { Stake, share_out }
import ./units { Name }

// Every owner on record is now called what the rename gives, and no figure has been touched.
pub spec fn is_renamed(before: Pool, after: Pool, rename: Rename) -> Bool {
  identical(after.ports, before.ports)
    and identical(after.voyages, before.voyages)
    and identical(after.spells, before.spells)
    and after.period == before.period
    and after.fuel_price == before.fuel_price
    and after.earnings == before.earnings
    and is_fleet_renamed(before.ships, after.ships, rename)
    and is_history_renamed(before.closed, after.closed, rename)
}

// Any two names on record mean one owner afterwards just if they did before.
pub proof fn a_rename_never_splits_or_joins_owners(pool: Pool, rename: Rename, a: Name, b: Name) {
  require can_rename(pool.ships, pool.closed, rename)
  require is_on_record(pool.ships, pool.closed, a) and is_on_record(pool.ships, pool.closed, b)
  claim is_same_name(rename.applied_to(a), rename.applied_to(b)) == is_same_name(a, b)
}

// Each ship has the same rating, points, days and payout, by any weights.
pub proof fn a_rename_moves_no_share(before: Pool, after: Pool, rename: Rename, weights: Weights) {
  require is_renamed(before, after, rename)

  spec lines = reckon(before, weights).lines
  spec lines_after = reckon(after, weights).lines
  claim lines_after.size == lines.size
  claim every i, line in lines { lines_after[i] == Line { ..line, ship: lines_after[i].ship } }

  // The ratings are the same, and so the points are. The same stakes then share the same money.
  prove identical(after.basket(weights), before.basket(weights))
  prove after.ships.values().map(ship => ship.id) == before.ships.values().map(ship => ship.id)
  prove after.ships.values().map(ship => ship.particulars)
    == before.ships.values().map(ship => ship.particulars)
  if reckon(before, weights) returns _ and reckon(after, weights) returns _ {
    points_come_from_the_basket(before, weights)
    points_come_from_the_basket(after, weights)
    prove every i, line in lines { lines_after[i].ship.particulars == line.ship.particulars }
    prove every i, line in lines { lines_after[i].rating == line.rating }
    prove identical(lines_after.map(line => line.rating), lines.map(line => line.rating))
    stakes = lines.map(line => Stake { points: line.points, days: line.days })
    stakes_after = lines_after.map(line => Stake { points: line.points, days: line.days })
    prove identical(stakes_after, stakes)
    payouts_come_from_the_stakes(before, weights)
    payouts_come_from_the_stakes(after, weights)
  }
}

proof fn payouts_come_from_the_stakes(pool: Pool, weights: Weights) {
  spec lines = reckon(pool, weights).lines
  spec stakes = lines.map(line => Stake { points: line.points, days: line.days })
  claim if reckon(pool, weights) returns _ { share_out(pool.earnings, stakes) returns _ }
  claim every i, line in lines {
    line.payout.units
      == if share_out(pool.earnings, stakes) is some(shares) { shares[i].units } else { 0 }
  }
}

// An adjustment is what a ship is owed for a closed period, less what she has been paid for it.
pub proof fn a_rename_moves_no_adjustment(before: Pool, after: Pool, rename: Rename) {
  require is_renamed(before, after, rename)

  spec made = before.closed.flat_map(closed => closed.statement.corrections)
  spec made_after = after.closed.flat_map(closed => closed.statement.corrections)
  claim every at, closed in before.closed {
    every i in 0..closed.statement.shares.entries.size {
      cents_owed(after.closed[at], after.spells.values(), i)
          == cents_owed(closed, before.spells.values(), i)
        and cents_paid(after.closed[at], made_after, i) == cents_paid(closed, made, i)
    }
  }

  prove identical(made_after, made)
}
