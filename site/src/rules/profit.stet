// What a daily profit is, for the claims. It calls none of the code that it's there to check.
import ./ships { Particulars }
import ./units { FuelPrice }
import ./voyages { Voyage }

// The way there and back, to the nearest hundredth of a day.
pub spec fn days_at_sea(voyage: Voyage, ship: Particulars) -> Int {
  tenths_of_a_mile = 2 * voyage.distance * 10
  tenths_a_day = 24 * ship.speed.units
  (2 * 100 * tenths_of_a_mile + tenths_a_day) / (2 * tenths_a_day)
}

// In hundredths of a day.
pub spec fn days_in_all(voyage: Voyage, ship: Particulars) -> Int {
  days_at_sea(voyage, ship) + 10 * voyage.port_days.units
}

// In thousandths of a tonne.
pub spec fn fuel_burnt(voyage: Voyage, ship: Particulars) -> Int {
  at_sea = days_at_sea(voyage, ship) * ship.fuel_at_sea.units
  at_sea + 10 * voyage.port_days.units * ship.fuel_in_port.units
}

// In cents.
pub spec fn freight_less_dues(voyage: Voyage, ship: Particulars) -> Int {
  min(ship.capacity, voyage.parcel) * voyage.freight_rate.units - 100 * voyage.dues
}

// In millionths of a dollar. A day's income and a day's fuel are each cut to six places.
pub spec fn daily_profit(voyage: Voyage, ship: Particulars, price: FuelPrice) -> Int {
  days = days_in_all(voyage, ship)
  income = 1_000_000 * freight_less_dues(voyage, ship) / days
  income - price * (100_000 * fuel_burnt(voyage, ship) / days)
}

// That's less than a quarter of a cent from freight less dues and fuel, over the days.
pub proof fn daily_profit_is_the_trips_profit_over_its_days(
  voyage: Voyage,
  ship: Particulars,
  price: FuelPrice,
) {
  spec days = days_in_all(voyage, ship)
  spec thousandths_of_a_dollar =
    10 * freight_less_dues(voyage, ship) - price * fuel_burnt(voyage, ship)
  claim (daily_profit(voyage, ship, price) * days - 100_000 * thousandths_of_a_dollar).abs()
    < 2500 * days
}

// At the same speed, she carries at least as much and burns no more.
pub spec fn earns_as_well(ship: Particulars, other: Particulars) -> Bool {
  ship.speed == other.speed
    and ship.capacity >= other.capacity
    and ship.fuel_at_sea <= other.fuel_at_sea
    and ship.fuel_in_port <= other.fuel_in_port
}

pub proof fn thrift_and_room_never_lower_a_profit(
  voyage: Voyage,
  ship: Particulars,
  other: Particulars,
  price: FuelPrice,
) {
  require earns_as_well(ship, other)
  claim daily_profit(voyage, ship, price) >= daily_profit(voyage, other, price)
}
