// How a small ship fares against a large one as fuel gets dearer.
import ./overtaking { is_ahead, overtaking_prices }
import ./rating { Points, Weighted, points, prospects, rating }
import ./reckoning { Line }
import ./ships { Particulars, Ship }
import ./units { FuelPrice, min_fuel_price }

pub type Side = chaser | leader

pub data Pass { price: FuelPrice, by: Side }

// `first_ahead` is who leads when fuel is cheapest, and is none if they're level.
pub data Duel { first_ahead: Side?, passes: List<Pass> }

pub fn duel(chaser: Particulars, leader: Particulars, basket: [Weighted]) -> Duel {
  claim (result.first_ahead is some(:chaser)) == is_ahead(chaser, leader, basket, min_fuel_price)
  claim (result.first_ahead is some(:leader)) == is_ahead(leader, chaser, basket, min_fuel_price)
  claim every price: FuelPrice {
    result.passes.has(Pass { price, by: :chaser })
        == overtaking_prices(chaser, leader, basket).has(price)
      and result.passes.has(Pass { price, by: :leader })
        == overtaking_prices(leader, chaser, basket).has(price)
  }

  claim every i in 1..result.passes.size { result.passes[i - 1].price <= result.passes[i].price }

  gap = rating(chaser, basket, min_fuel_price) - rating(leader, basket, min_fuel_price)
  (won, lost) =
    (overtaking_prices(chaser, leader, basket), overtaking_prices(leader, chaser, basket))
  Duel {
    first_ahead: if gap > 0 {
      some(Side.chaser)
    } else if gap < 0 {
      some(Side.leader)
    } else {
      none
    },
    passes: in_order(won, lost),
  }
}

fn in_order(won: [FuelPrice], lost: [FuelPrice]) -> List<Pass> {
  claim every price: FuelPrice {
    result.has(Pass { price, by: :chaser }) == won.has(price)
      and result.has(Pass { price, by: :leader }) == lost.has(price)
  }

  passes =
    won.map(price => Pass { price, by: :chaser }) + lost.map(price => Pass { price, by: :leader })
  passes.sorted_by(pass => Int(pass.price))
}

// Suggests two ships to compare: the smaller and thriftier one that's closest behind a larger. If
// there's no such pair, it's the smallest ship and the largest.
pub fn closest_chase(lines: [Line]) -> (Ship, Ship)? {
  if lines.size < 2 { return none }
  chases = lines.flat_map(small => {
    lines.filter(large => is_chasing(small, large)).map(large => (small, large))
  })

  if chases.min_by(((small, large)) => (large.rating - small.rating).units)
      is some((small, large)) {
    return (small.ship, large.ship)
  }

  by_size = lines.sorted_by(line => Int(line.ship.particulars.capacity))
  (by_size[0].ship, by_size[by_size.size - 1].ship)
}

fn is_chasing(small: Line, large: Line) -> Bool {
  (a, b) = (small.ship.particulars, large.ship.particulars)
  a.capacity < b.capacity and a.fuel_at_sea < b.fuel_at_sea and small.rating < large.rating
}

// Returns the whole fleet's points at each of the prices.
pub fn points_at(ships: [Ship], basket: [Weighted], prices: [FuelPrice]) -> List<List<Points>> {
  claim result.size == prices.size
  claim every i, price in prices {
    result[i] == points(ships.map(ship => rating(ship.particulars, basket, price)))
  }

  fleet = ships.map(ship => prospects(ship.particulars, basket))
  prices.map(price => points(fleet.map(ship => ship.rating(price))))
}
