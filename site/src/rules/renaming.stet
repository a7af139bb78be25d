// An owner's change of name. Pool.rename_owner makes one.
import ./books { ClosedPeriod }
import ./corrections { cents_owed, cents_paid }
import ./pool { Pool, Weights, is_same_name }
import ./promises { points_come_from_the_basket }
import ./sharing { Stake, share_out }
import ./ships { Ship }
import ./statement { Line, settle }
import ./units { Id, Name }

pub data Rename { from: Name, to: Name }

// Returns what an owner is called afterwards.
pub fn Rename.applied_to(self, owner: Name) -> Name {
  claim if is_same_name(owner, @from) { result == @to } else { result == owner }

  if is_same_name(owner, @from) { @to } else { owner }
}

pub fn Rename.clashes_with(self, owner: Name) -> Bool {
  is_same_name(owner, @to) and not is_same_name(owner, @from)
}

pub fn Rename.fleet_after(self, ships: Map<Id, Ship>) -> Map<Id, Ship> {
  claim result.keys() == ships.keys()
  claim every id, ship in ships {
    identical(result.get(id), some(Ship { ..ship, owner: @applied_to(ship.owner) }))
  }

  var fleet = copy ships
  for _, edit ship in fleet { ship.owner = @applied_to(ship.owner) }
  fleet
}

// Some ship's owner is now called this, or some owner in a closed statement is.
spec fn is_on_record(pool: Pool, owner: Name) -> Bool {
  pool.ships.any((_, ship) => ship.owner == owner) or any closed in pool.closed {
    any then in closed.statement.owners() { closed.owner_now(then) == owner }
  }
}

pub spec fn can_rename(pool: Pool, rename: Rename) -> Bool {
  (any _, ship in pool.ships { is_same_name(ship.owner, rename.from) }) and every owner: Name {
    if is_on_record(pool, owner) and is_same_name(owner, rename.to) {
      is_same_name(owner, rename.from)
    }
  }
}

// Every owner on record is now called what the rename gives, and no figure has been touched.
pub spec fn is_renamed(before: Pool, after: Pool, rename: Rename) -> Bool {
  identical(after.ports, before.ports)
    and identical(after.voyages, before.voyages)
    and identical(after.spells, before.spells)
    and after.period == before.period
    and after.fuel_price == before.fuel_price
    and after.earnings == before.earnings
    and after.ships.keys() == before.ships.keys()
    and (every id, ship in before.ships {
      after.ships.get(id) == Ship { ..ship, owner: rename.applied_to(ship.owner) }
    })
    and after.closed.size == before.closed.size
    and every i, closed in before.closed {
      identical(after.closed[i], ClosedPeriod { ..closed, renamed: after.closed[i].renamed })
        and every then in closed.statement.owners() {
          after.closed[i].owner_now(then) == rename.applied_to(closed.owner_now(then))
        }
    }
}

// Any two names on record mean one owner afterwards just if they did before.
pub proof fn a_rename_never_splits_or_joins_owners(pool: Pool, rename: Rename, a: Name, b: Name) {
  require can_rename(pool, rename) and is_on_record(pool, a) and is_on_record(pool, b)
  claim is_same_name(rename.applied_to(a), rename.applied_to(b)) == is_same_name(a, b)
}

// Each ship has the same rating, points, days and payout, by any weights.
pub proof fn a_rename_moves_no_share(before: Pool, after: Pool, rename: Rename, weights: Weights) {
  require is_renamed(before, after, rename)

  spec lines = settle(before, weights).lines
  spec lines_after = settle(after, weights).lines
  claim lines_after.size == lines.size
  claim every i, line in lines { lines_after[i] == Line { ..line, ship: lines_after[i].ship } }

  // The ratings are the same, and so the points are. The same stakes then share the same money.
  prove identical(after.basket(weights), before.basket(weights))
  prove after.ships.values().map(ship => ship.id) == before.ships.values().map(ship => ship.id)
  prove after.ships.values().map(ship => ship.particulars)
    == before.ships.values().map(ship => ship.particulars)
  if settle(before, weights) returns _ and settle(after, weights) returns _ {
    prove identical(lines_after.map(line => line.rating), lines.map(line => line.rating))
    points_come_from_the_basket(before, weights)
    points_come_from_the_basket(after, weights)
    stakes = lines.map(line => Stake { points: line.points, days: line.days })
    stakes_after = lines_after.map(line => Stake { points: line.points, days: line.days })
    prove identical(stakes_after, stakes)
    payouts_come_from_the_stakes(before, weights)
    payouts_come_from_the_stakes(after, weights)
  }
}

proof fn payouts_come_from_the_stakes(pool: Pool, weights: Weights) {
  spec lines = settle(pool, weights).lines
  spec stakes = lines.map(line => Stake { points: line.points, days: line.days })
  claim if settle(pool, weights) returns _ { share_out(pool.earnings, stakes) returns _ }
  claim every i, line in lines {
    line.payout.units
      == if share_out(pool.earnings, stakes) is some(shares) { shares[i].units } else { 0 }
  }
}

// An adjustment is what a ship is owed for a closed period, less what she has been paid for it.
pub proof fn a_rename_moves_no_adjustment(before: Pool, after: Pool, rename: Rename) {
  require is_renamed(before, after, rename)

  spec made = before.closed.flat_map(closed => closed.statement.corrections)
  spec made_after = after.closed.flat_map(closed => closed.statement.corrections)
  claim every at, closed in before.closed {
    every i in 0..closed.statement.shares.entries.size {
      cents_owed(after.closed[at], after.spells.values(), i)
          == cents_owed(closed, before.spells.values(), i)
        and cents_paid(after.closed[at], made_after, i) == cents_paid(closed, made, i)
    }
  }

  prove identical(made_after, made)
}
