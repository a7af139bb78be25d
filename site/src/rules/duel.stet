// How a small ship fares against a large one as fuel gets dearer.
import ./overtaking { overtaking_prices }
import ./rating { Points, Weighted, points, prospects, rating }
import ./ships { Particulars, Ship }
import ./statement { Line }
import ./units { FuelPrice, min_fuel_price }

pub type Side = chaser | leader

pub data Pass { price: FuelPrice, by: Side }

// `first_ahead` is who leads when fuel is cheapest, and is none if they're level.
pub data Duel { first_ahead: Side?, passes: List<Pass> }

pub fn duel(chaser: Particulars, leader: Particulars, basket: [Weighted]) -> Duel {
  gap = rating(chaser, basket, min_fuel_price) - rating(leader, basket, min_fuel_price)
  won = overtaking_prices(chaser, leader, basket).map(price => Pass { price, by: :chaser })
  lost = overtaking_prices(leader, chaser, basket).map(price => Pass { price, by: :leader })
  Duel {
    first_ahead: if gap > 0 {
      some(Side.chaser)
    } else if gap < 0 {
      some(Side.leader)
    } else {
      none
    },
    passes: (won + lost).sorted_by(pass => Int(pass.price)),
  }
}

// Suggests two ships to compare: the smaller and thriftier one that's closest behind a larger. If
// there's no such pair, it's the smallest ship and the largest.
pub fn closest_chase(lines: [Line]) -> (Ship, Ship)? {
  if lines.size < 2 { return none }
  chases = lines.flat_map(small => {
    lines.filter(large => is_chasing(small, large)).map(large => (small, large))
  })

  if chases.min_by(((small, large)) => (large.rating - small.rating).units)
      is some((small, large)) {
    return (small.ship, large.ship)
  }

  by_size = lines.sorted_by(line => Int(line.ship.particulars.capacity))
  (by_size[0].ship, by_size[by_size.size - 1].ship)
}

fn is_chasing(small: Line, large: Line) -> Bool {
  (a, b) = (small.ship.particulars, large.ship.particulars)
  a.capacity < b.capacity and a.fuel_at_sea < b.fuel_at_sea and small.rating < large.rating
}

// Returns the whole fleet's points at each of the prices.
pub fn points_at(ships: [Ship], basket: [Weighted], prices: [FuelPrice]) -> List<List<Points>> {
  fleet = ships.map(ship => prospects(ship.particulars, basket))
  prices.map(price => points(fleet.map(ship => ship.rating(price))))
}
