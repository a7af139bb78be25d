// Draws up the statement that closing the open period would fix.
import ./books { ClosingStatement, Entry, Settlement, VoyageWeight, days_worked }
import ./corrections { corrections_due }
import ./pool { Pool }
import ./reckoning { Line, reckon }

pub fn closing_statement(pool: Pool) -> ClosingStatement {
  claim result.shares.period == pool.period and every entry in result.shares.entries {
    pool.ships.has(entry.ship)
      and entry.days == days_worked(pool.period, entry.ship, pool.spells.values())
  }

  // It has just the figures that the open period's screens show, and the adjustments that are due.
  spec lines = reckon(pool, pool.weights).lines
  claim result.shares.earnings == pool.earnings and result.fuel_price == pool.fuel_price
  claim result.shares.entries.size == lines.size and every i, entry in result.shares.entries {
    ship = lines[i].ship
    entry.ship == ship.id
      and entry.name == ship.name
      and entry.owner == ship.owner
      and entry.points == lines[i].points
      and entry.days == lines[i].days
      and entry.amount == lines[i].payout
  }

  claim result.corrections == corrections_due(pool.closed, pool.spells.values())

  ClosingStatement {
    weighting: pool.weightings.values().first_where(one => pool.is_using(one))?.name,
    weights: pool.basket(pool.weights)
      .map(item => VoyageWeight { voyage: item.route.voyage.name, weight: item.weight }),
    fuel_price: pool.fuel_price,
    shares: Settlement {
      period: pool.period,
      earnings: pool.earnings,
      entries: reckon(pool, pool.weights).lines.map(entry_for),
    },
    corrections: corrections_due(pool.closed, pool.spells.values()),
  }
}

fn entry_for(line: Line) -> Entry {
  Entry {
    ship: line.ship.id,
    name: line.ship.name,
    owner: line.ship.owner,
    points: line.points,
    days: line.days,
    amount: line.payout,
  }
}
