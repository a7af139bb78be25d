// Turns each ship's daily profit on a weighted basket of voyages into points.
import ./profit { daily_profit, earns_as_well, thrift_and_room_never_lower_a_profit }
import ./ships { Particulars, may_enter }
import ./units { FuelPrice, Hundredths }
import ./voyages { Daily, ProfitLine, Route }

pub const max_weight = 100

// Weights are relative, so 1 and 3 mean the same as 25 and 75.
pub type Weight = Int where 0 <= it <= max_weight

// The fleet's average ship has 100.
pub type Points = Hundredths

// One of the voyages in a basket.
pub data Weighted { route: Route, weight: Weight }

// How one ship does on each voyage of a basket. It's quick to read off at any price of fuel.
pub type Prospects { lines: List<(ProfitLine, Weight)>, total_weight: Int }

// What a voyage counts for. A loss counts as nothing, since the ship would stay at anchor.
// Otherwise a ship that can't enter a port would be rated above one that can.
pub spec fn credit(route: Route, ship: Particulars, price: FuelPrice) -> Int {
  if not may_enter(ship, route.from) or not may_enter(ship, route.to) { return 0 }
  max(0, daily_profit(route.voyage, ship, price))
}

pub spec fn weighted_credit(basket: [Weighted], ship: Particulars, price: FuelPrice) -> Int {
  basket.sum(item => item.weight * credit(item.route, ship, price))
}

// A voyage that the ship can't make keeps its weight, and earns nothing.
pub fn prospects(ship: Particulars, basket: [Weighted]) -> Prospects {
  Prospects {
    lines: basket.map(item => (line_on(item.route, ship), item.weight)),
    total_weight: basket.sum(item => item.weight),
  }
}

fn line_on(route: Route, ship: Particulars) -> ProfitLine {
  if route.barrier(ship) is not none { return ProfitLine { before_fuel: 0, burn: 0 } }
  route.voyage.estimate(ship).profit_line()
}

fn weighted_profit(line: ProfitLine, weight: Weight, price: FuelPrice) -> Int {
  weight * max(0, line.at(price).units)
}

pub fn Prospects.rating(self, price: FuelPrice) -> Daily {
  if @total_weight <= 0 { return 0 }
  total = @lines.sum(((line, weight)) => i128(weighted_profit(line, weight, price)))
  Daily.units(Int(total / @total_weight))
}

// Returns the part of the rating that comes from each voyage.
pub fn Prospects.parts(self, price: FuelPrice) -> List<Daily> {
  @lines.map(((line, weight)) => {
    Daily.units(weighted_profit(line, weight, price) / max(1, @total_weight))
  })
}

// A ship's rating is its weighted average daily profit.
pub fn rating(ship: Particulars, basket: [Weighted], price: FuelPrice) -> Daily {
  spec total_weight = basket.sum(item => item.weight)
  claim result.units
    == if total_weight == 0 { 0 } else { weighted_credit(basket, ship, price) / total_weight }
  claim result >= 0

  prospects(ship, basket).rating(price)
}

// Scales the ratings so that their average is 100, to the nearest hundredth.
pub fn points(ratings: [Daily]) -> List<Points> {
  require every one in ratings { one >= 0 }
  spec sum = ratings.sum(one => one.units)
  claim result.size == ratings.size
  claim every i, one in ratings {
    exact = 10_000 * ratings.size * one.units
    result[i] >= 0 and 2 * (result[i].units * sum - exact).abs() <= sum
  }

  claim every i, one in ratings {
    if one == 0 { result[i] == 0 }
  }

  claim every i, one in ratings {
    every j, other in ratings {
      if one <= other { result[i] <= result[j] }
    }
  }

  total = ratings.sum(one => i128(one.units))
  ratings.map(one => scaled(one, ratings.size, total))
}

fn scaled(rating: Daily, fleet_size: Size, total: i128) -> Points {
  if total <= 0 { return 0 }
  Points.units(Int((i128(rating.units) * fleet_size * 20_000 + total) / (2 * total)))
}

// What a voyage pays makes no difference to a ship that can't enter one of its ports.
pub proof fn barred_voyage_is_ignored(
  ship: Particulars,
  basket: [Weighted],
  other: [Weighted],
  price: FuelPrice,
) {
  require basket.size == other.size
  require every i, item in basket {
    twin = other[i]
    is_barred = not may_enter(ship, item.route.from) or not may_enter(ship, item.route.to)
    same_ports = twin.route.from == item.route.from and twin.route.to == item.route.to
    twin == item or (is_barred and same_ports and twin.weight == item.weight)
  }

  claim rating(ship, basket, price) == rating(ship, other, price)
}

// No owner gains by getting a ship shut out of more ports.
pub proof fn a_restriction_never_pays(
  ship: Particulars,
  restricted: Particulars,
  basket: [Weighted],
  price: FuelPrice,
) {
  require restricted.capacity == ship.capacity and restricted.speed == ship.speed
  require restricted.fuel_at_sea == ship.fuel_at_sea
    and restricted.fuel_in_port == ship.fuel_in_port
  require restricted.draught >= ship.draught and restricted.length >= ship.length
  require ship.is_ice_class or not restricted.is_ice_class
  require every port in ship.banned_from { restricted.banned_from.has(port) }
  claim rating(restricted, basket, price) <= rating(ship, basket, price)

  sum_le(
    basket,
    item => item.weight * credit(item.route, restricted, price),
    item => item.weight * credit(item.route, ship, price),
  )
}

pub proof fn a_better_ship_is_never_rated_lower(
  ship: Particulars,
  other: Particulars,
  basket: [Weighted],
  price: FuelPrice,
) {
  require earns_as_well(ship, other)
  require every item in basket {
    every port in [item.route.from, item.route.to] {
      may_enter(ship, port) or not may_enter(other, port)
    }
  }

  claim rating(ship, basket, price) >= rating(other, basket, price)

  prove every item in basket {
    credit(item.route, other, price) <= credit(item.route, ship, price)
  } by {
    thrift_and_room_never_lower_a_profit(item.route.voyage, ship, other, price)
  }
}
