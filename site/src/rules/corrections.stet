// Shares each closed period again, by its corrected earnings and days, to find what's still due.
import ./books { ClosedPeriod, Entry, Settlement }
import ./service { Spell }
import ./sharing { Stake, share_out }
import ./units { Id, Usd }

// Returns a correction for each closed period in which some ship has an adjustment due, oldest
// first.
pub fn corrections_due(history: [ClosedPeriod], spells: Map<Id, Spell>) -> List<Settlement> {
  made = history.flat_map(closed => closed.statement.corrections)
  history
    .map(closed => correction(closed, spells, made))
    .filter(due => due.entries.any(entry => entry.amount != 0))
}

fn correction(closed: ClosedPeriod, spells: Map<Id, Spell>, made: [Settlement]) -> Settlement {
  entries = closed.statement.shares.entries
  stakes =
    entries.map(entry => Stake { points: entry.points, days: closed.days_of(entry.ship, spells) })

  // A pool never has earnings that no ship can share, so with no ship in service they're zero.
  shares = share_out(closed.earnings, stakes) else List<Usd>.filled(entries.size, 0)
  earlier = made.filter(one => one.period == closed.period())
  Settlement {
    period: closed.period(),
    earnings: closed.earnings,
    entries: List.filled_by(entries.size, i => {
      adjusted = earlier.sum(one => one.entries[i].amount.units)
      Entry {
        ..entries[i],
        days: stakes[i].days,
        amount: Usd.units(shares[i].units - entries[i].amount.units - adjusted),
      }
    }),
  }
}
