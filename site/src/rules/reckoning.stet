// Works out a pool's points and payouts. Every figure of those that the page shows comes from here.
// A reckoning follows the pool and any weights, and closing.stet draws up a statement from one.
import ./pool { Pool, Weights }
import ./rating { Points, points, rating }
import ./sharing { Basis, Stake, basis_for, share_out }
import ./ships { Ship }
import ./units { Usd }
import ./voyages { Daily }

pub data Line { ship: Ship, rating: Daily, points: Points, days: Size, payout: Usd }

pub fn Line.point_days(self) -> Points { @points * @days }

pub data Reckoning { lines: List<Line>, basis: Basis }

// What's proved about the result is in promises.stet.
pub fn reckon(pool: Pool, weights: Weights) -> Reckoning {
  ships = pool.ships.values()
  basket = pool.basket(weights)
  ratings = ships.map(ship => rating(ship.particulars, basket, pool.fuel_price))
  ship_points = points(ratings)
  stakes = List.filled_by(ships.size, i => {
    Stake { points: ship_points[i], days: pool.period.days_in_service(pool.spells_of(ships[i].id)) }
  })

  payouts = share_out(pool.earnings, stakes) else List<Usd>.filled(ships.size, 0)
  lines = List.filled_by(ships.size, i => {
    Line {
      ship: ships[i],
      rating: ratings[i],
      points: ship_points[i],
      days: stakes[i].days,
      payout: payouts[i],
    }
  })

  Reckoning { lines, basis: basis_for(pool.earnings, stakes) }
}

pub spec fn cents_paid_to(owner: Str, lines: [Line]) -> Int {
  lines.filter(line => line.ship.owner == owner).sum(line => line.payout.units)
}

// Returns what each owner is paid, in the order of their first ships.
pub fn Reckoning.by_owner(self) -> Map<Text, Usd> {
  claim result.values().sum(paid => paid.units) == @lines.sum(line => line.payout.units)
  claim every owner: Text {
    result.has(owner) == @lines.any(line => line.ship.owner == owner)
  }

  claim every owner: Text {
    (result.get(owner)?.units else 0) == cents_paid_to(owner, @lines)
  }

  var totals = Map<Text, Usd>()
  for at, line in @lines {
    invariant every owner: Text {
      (totals.get(owner)?.units else 0) == cents_paid_to(owner, @lines[..at])
    }

    invariant every owner: Text {
      totals.has(owner) == @lines[..at].any(one => one.ship.owner == owner)
    }

    totals.get_or_insert(line.ship.owner, 0) += line.payout
  }

  totals
}

// Returns how much more each owner is paid here than in another reckoning for the same fleet.
pub fn Reckoning.gains_over(self, other: Reckoning) -> Map<Text, Usd> {
  claim result.values().sum(gain => gain.units)
    == @lines.sum(line => line.payout.units) - other.lines.sum(line => line.payout.units)
  claim every owner: Text {
    result.has(owner)
      == (@lines.any(line => line.ship.owner == owner)
        or other.lines.any(line => line.ship.owner == owner))
  }

  claim every owner, gain in result {
    gain.units == cents_paid_to(owner, @lines) - cents_paid_to(owner, other.lines)
  }

  var gains = @by_owner()
  for at, line in other.lines {
    invariant gains.values().sum(gain => gain.units)
      == @lines.sum(one => one.payout.units) - other.lines[..at].sum(one => one.payout.units)
    invariant every owner: Text {
      (gains.get(owner)?.units else 0)
        == cents_paid_to(owner, @lines) - cents_paid_to(owner, other.lines[..at])
    }

    invariant every owner: Text {
      gains.has(owner)
        == (@lines.any(one => one.ship.owner == owner)
          or other.lines[..at].any(one => one.ship.owner == owner))
    }

    gains.get_or_insert(line.ship.owner, 0) -= line.payout
  }

  gains
}
