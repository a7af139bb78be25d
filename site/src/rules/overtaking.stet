// Finds the prices of fuel at which one ship's rating passes another's.
import ./rating { Weighted, prospects, rating }
import ./ships { Particulars }
import ./units { FuelPrice, max_fuel_price, min_fuel_price }

// Returns each whole-dollar price at which the chaser is ahead, and wasn't at a dollar less. There
// can be several, since a voyage drops out of a rating once it makes a loss. That's also why every
// price is tried, in place of solving for where two straight lines meet.
pub fn overtaking_prices(
  chaser: Particulars,
  leader: Particulars,
  basket: [Weighted],
) -> List<FuelPrice> {
  claim every price: FuelPrice {
    result.has(price) == overtakes_at(chaser, leader, basket, price)
  }

  claim every i in 1..result.size { result[i - 1] < result[i] }

  (chasing, leading) = (prospects(chaser, basket), prospects(leader, basket))
  var prices = List<FuelPrice>(), was_ahead = true
  for price in min_fuel_price..=max_fuel_price {
    invariant was_ahead == (price == min_fuel_price or is_ahead(chaser, leader, basket, price - 1))
    invariant every seen: FuelPrice {
      prices.has(seen) == (seen < price and overtakes_at(chaser, leader, basket, seen))
    }

    is_now_ahead = chasing.rating(price) > leading.rating(price)
    if is_now_ahead and not was_ahead { prices.push(price) }
    was_ahead = is_now_ahead
  }

  prices
}

pub spec fn is_ahead(
  ship: Particulars,
  other: Particulars,
  basket: [Weighted],
  price: FuelPrice,
) -> Bool {
  rating(ship, basket, price) > rating(other, basket, price)
}

spec fn overtakes_at(
  chaser: Particulars,
  leader: Particulars,
  basket: [Weighted],
  price: FuelPrice,
) -> Bool {
  price > min_fuel_price
    and is_ahead(chaser, leader, basket, price)
    and not is_ahead(chaser, leader, basket, price - 1)
}
