// Shares each closed period again, by its corrected earnings and days, to find what's still due.
import ./books { ClosedPeriod, Entry, Settlement }
import ./service { Period, Spell }
import ./sharing { Stake, share_out }
import ./units { Usd }

// Her share of the corrected earnings by the corrected days, for the ship at place `i`.
pub spec fn cents_owed(closed: ClosedPeriod, spells: [Spell], i: Int) -> Int {
  stakes = closed.statement.shares.entries.map(entry => Stake {
    points: entry.points,
    days: closed.days_of(entry.ship, spells),
  })

  if share_out(closed.earnings, stakes) is some(shares) { shares[i].units } else { 0 }
}

// Her payout, and her adjustments for that period in the corrections that have been `made`.
pub spec fn cents_paid(closed: ClosedPeriod, made: [Settlement], i: Int) -> Int {
  closed.statement.shares.entries[i].amount.units
    + made
      .filter(one => one.period == closed.period())
      .sum(one => one.entries.get(i)?.amount.units else 0)
}

// Each ship keeps her place, name, owner and points, and is due just what she's still owed. Her
// owner goes by their present name.
pub spec fn makes_up(
  due: Settlement,
  closed: ClosedPeriod,
  spells: [Spell],
  made: [Settlement],
) -> Bool {
  entries = closed.statement.shares.entries
  due.period == closed.period()
    and due.earnings == closed.earnings
    and due.entries.size == entries.size
    and every i, entry in due.entries {
      entry.ship == entries[i].ship
        and entry.name == entries[i].name
        and entry.owner == closed.owner_now(entries[i].owner)
        and entry.points == entries[i].points
        and entry.days == closed.days_of(entry.ship, spells)
        and cents_paid(closed, made, i) + entry.amount.units == cents_owed(closed, spells, i)
    }
}

pub spec fn is_paid_up(closed: ClosedPeriod, spells: [Spell], made: [Settlement]) -> Bool {
  every i in 0..closed.statement.shares.entries.size {
    cents_paid(closed, made, i) == cents_owed(closed, spells, i)
  }
}

pub spec fn are_in_order(periods: [Period]) -> Bool {
  every later in 0..periods.size {
    every earlier in 0..later { periods[earlier].is_before(periods[later]) }
  }
}

// Returns a correction for each closed period in which some ship has an adjustment due, oldest
// first.
pub fn corrections_due(history: [ClosedPeriod], spells: [Spell]) -> List<Settlement> {
  spec settled = history.flat_map(closed => closed.statement.corrections)
  claim every due in result {
    any closed in history { makes_up(due, closed, spells, settled) }
  }

  claim every closed in history {
    is_paid_up(closed, spells, settled)
      or any due in result { makes_up(due, closed, spells, settled) }
  }

  claim if are_in_order(history.map(closed => closed.period())) {
    are_in_order(result.map(due => due.period))
  }

  made = history.flat_map(closed => closed.statement.corrections)
  var found = List<Settlement>()
  for at, closed in history {
    invariant every one in history[..at] {
      is_paid_up(one, spells, made) or any due in found { makes_up(due, one, spells, made) }
    }

    invariant if are_in_order(history.map(one => one.period())) {
      are_in_order(found.map(due => due.period)) and every due in found {
        every later in at..history.size { due.period.is_before(history[later].period()) }
      }
    }

    due = correction(closed, spells, made)
    prove is_paid_up(closed, spells, made) or due.entries.any(entry => entry.amount != 0)
    if due.entries.any(entry => entry.amount != 0) { found.push(due) }
  }

  found
}

fn correction(closed: ClosedPeriod, spells: [Spell], made: [Settlement]) -> Settlement {
  claim makes_up(result, closed, spells, made)
  claim if closed.can_be_shared(spells) {
    range_list(0, result.entries.size).sum(i => cents_owed(closed, spells, i))
      == closed.earnings.units
  }

  entries = closed.statement.shares.entries
  stakes =
    entries.map(entry => Stake { points: entry.points, days: closed.days_of(entry.ship, spells) })

  // A pool never has earnings that no ship can share, so with no ship in service they're zero.
  shares = share_out(closed.earnings, stakes) else List<Usd>.filled(entries.size, 0)
  earlier = made.filter(one => one.period == closed.period())
  Settlement {
    period: closed.period(),
    earnings: closed.earnings,
    entries: List.filled_by(entries.size, i => {
      adjusted = earlier.sum(one => one.entries[i].amount.units)
      Entry {
        ..entries[i],
        owner: closed.owner_now(entries[i].owner),
        days: stakes[i].days,
        amount: Usd.units(shares[i].units - entries[i].amount.units - adjusted),
      }
    }),
  }
}
