// Draws up the statement that closing the open period would fix.
import ./books { ClosingStatement, Entry, Settlement, VoyageWeight }
import ./corrections { corrections_due }
import ./pool { Pool }
import ./statement { Line, settle }

pub fn closing_statement(pool: Pool) -> ClosingStatement {
  ClosingStatement {
    weighting: pool.weightings.values().first_where(one => pool.is_using(one))?.name,
    weights: pool.basket(pool.weights)
      .map(item => VoyageWeight { voyage: item.route.voyage.name, weight: item.weight }),
    fuel_price: pool.fuel_price,
    shares: Settlement {
      period: pool.period,
      earnings: pool.earnings,
      entries: settle(pool, pool.weights).lines.map(entry_for),
    },
    corrections: corrections_due(pool.closed, pool.spells),
  }
}

fn entry_for(line: Line) -> Entry {
  Entry {
    ship: line.ship.id,
    name: line.ship.name,
    owner: line.ship.owner,
    points: line.points,
    days: line.days,
    amount: line.payout,
  }
}
