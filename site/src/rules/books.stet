// What's kept of a period once it's closed. It has its own copy of every name and figure, so no
// later change to the pool reaches it.
import ./rating { Points, Weight }
import ./service { Period }
import ./units { Amount, Earnings, FuelPrice, Id, Name }

// One ship's part in a settlement.
pub data Entry { ship: Id, name: Name, owner: Name, points: Points, days: Size, amount: Amount }
  where points >= 0

// One sharing of a period's earnings, with an entry for each ship in the fleet's order. Points
// average 100, so no ship has more than 100 for each ship.
pub data Settlement { period: Period, earnings: Earnings, entries: List<Entry> }
  where entries.all(
    entry => entry.days <= period.days() and entry.points.units <= 10_000 * entries.size
  )

pub data VoyageWeight { voyage: Name, weight: Weight }

// All that a close fixes. `weighting` names the saved weighting that was in use, if one was.
pub data ClosingStatement {
  weighting: Name?,
  weights: List<VoyageWeight>,
  fuel_price: FuelPrice,
  shares: Settlement,
}

pub data ClosedPeriod { statement: ClosingStatement }

pub fn ClosedPeriod.period(self) -> Period { @statement.shares.period }
