// Ships, ports, voyages and dates in round numbers, for tests to vary.
import time { Date }
import ./service { Period, Spell }
import ./ships { Particulars, Port }
import ./voyages { Route, Voyage }

// At 12.5 knots she sails 300 miles a day.
pub const handy = Particulars {
  capacity: 30_000,
  speed: 12.5,
  fuel_at_sea: 20,
  fuel_in_port: 5,
  draught: 10,
  length: 180,
}

pub const deep_port = Port { id: 1, name: "Deepwater", max_draught: 20, max_length: 400 }
pub const shallow_port = Port { id: 2, name: "Shoalham", max_draught: 10, max_length: 180 }

pub const crossing = Voyage {
  id: 1,
  name: "Crossing",
  load_port: 1,
  discharge_port: 2,
  distance: 2400,
  parcel: 50_000,
  freight_rate: 20,
  port_days: 4,
  dues: 30_000,
}

pub const shallow_route = Route { voyage: crossing, from: deep_port, to: shallow_port }

pub const january = Period { first: day("2027-01-01"), last: day("2027-01-31") }

pub fn day(text: Str) -> Date { Date.parse(text) else panic("that isn't a date") }

pub fn spell(first: Str, last: Str) -> Spell {
  Spell { id: 1, reason: "Repairs", first: day(first), last: day(last) }
}
