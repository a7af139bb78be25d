// Sails one ship through one model voyage on paper: out laden, and back empty.
import ./profit { daily_profit, days_at_sea, days_in_all, freight_less_dues, fuel_burnt }
import ./ships { Barrier, Particulars, Port, may_enter }
import ./units {
  Dues, FreightRate, FuelPrice, Hundredths, Id, Knots, Miles, Name, PortDays, Tonnes, Usd,
}

pub type Thousandths = Decimal(3)

// Daily figures keep six places, so that rounding has no say in which of two ships is ahead.
pub type Daily = Decimal(6)

pub data Voyage {
  key id: Id,
  name: Name,
  load_port: Id,
  discharge_port: Id,
  // One way.
  distance: Miles,
  // The most cargo on offer. A larger ship sails part empty.
  parcel: Tonnes,
  freight_rate: FreightRate,
  port_days: PortDays,
  dues: Dues,
}

// A voyage together with the two ports that it names.
pub data Route { voyage: Voyage, from: Port, to: Port }

// The round trip's figures that don't depend on the price of fuel.
pub data Estimate {
  cargo: Tonnes,
  sea_days: Hundredths,
  days: Hundredths,
  fuel: Thousandths,
  freight: Usd,
  dues: Usd,
} where days > 0 and fuel >= 0

// A day's profit as a straight line in the price of fuel. `burn` is in tonnes a day.
pub data ProfitLine { before_fuel: Daily, burn: Daily } where burn >= 0

// The days are rounded to the hundredths that are shown, so the sums can be checked by hand.
fn days_to_sail(miles: Size, speed: Knots) -> Hundredths {
  tenths_of_a_mile_a_day = speed.units * 24
  Hundredths.units((miles * 1000 + tenths_of_a_mile_a_day / 2) / tenths_of_a_mile_a_day)
}

pub fn Voyage.estimate(self, ship: Particulars) -> Estimate {
  claim result.cargo == min(ship.capacity, @parcel)
  claim result.sea_days.units == days_at_sea(self, ship)
  claim result.days.units == days_in_all(self, ship)
  claim result.fuel.units == fuel_burnt(self, ship)
  claim result.dues.units == 100 * @dues
  claim result.freight.units - result.dues.units == freight_less_dues(self, ship)

  cargo = min(ship.capacity, @parcel)
  sea_days = days_to_sail(2 * @distance, ship.speed)
  port_days = Hundredths.units(@port_days.units * 10)
  fuel = sea_days.units * ship.fuel_at_sea.units + port_days.units * ship.fuel_in_port.units
  Estimate {
    cargo,
    sea_days,
    days: sea_days + port_days,
    fuel: Thousandths.units(fuel),
    freight: @freight_rate * cargo,
    dues: Usd.units(@dues * 100),
  }
}

pub fn Estimate.profit_line(self) -> ProfitLine {
  ProfitLine {
    before_fuel: Daily.units((@freight - @dues).units * 1_000_000 / @days.units),
    burn: Daily.units(@fuel.units * 100_000 / @days.units),
  }
}

pub fn Estimate.fuel_bill(self, price: FuelPrice) -> Thousandths { @fuel * price }

pub fn ProfitLine.at(self, price: FuelPrice) -> Daily { @before_fuel - @burn * price }

// These are the last two figures that a voyage's worksheet works out.
pub proof fn worksheet_is_right(voyage: Voyage, ship: Particulars, price: FuelPrice) {
  claim voyage.estimate(ship).fuel_bill(price).units == price * fuel_burnt(voyage, ship)
  claim voyage.estimate(ship).profit_line().at(price).units == daily_profit(voyage, ship, price)
}

// Returns the first port that the ship can't enter, and why.
pub fn Route.barrier(self, ship: Particulars) -> (Port, Barrier)? {
  claim (result is none) == (may_enter(ship, @from) and may_enter(ship, @to))

  if @from.barrier(ship) is some(barrier) { return (@from, barrier) }
  (@to, try @to.barrier(ship))
}
