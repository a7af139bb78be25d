// Ships, ports, voyages and dates in round numbers, for tests to vary.
import time { Date }
import ./closing { closing_statement }
import ./pool { Pool }
import ./reading { Fault, read_file }
import ./renaming { Rename }
import ./service { Period, Spell }
import ./ships { Particulars, Port, Ship }
import ./units { Id, Name }
import ./voyages { Route, Voyage }

// At 12.5 knots she sails 300 miles a day.
pub const handy = Particulars {
  capacity: 30_000,
  speed: 12.5,
  fuel_at_sea: 20,
  fuel_in_port: 5,
  draught: 10,
  length: 180,
}

pub const deep_port = Port { id: 1, name: "Deepwater", max_draught: 20, max_length: 400 }
pub const shallow_port = Port { id: 2, name: "Shoalham", max_draught: 10, max_length: 180 }

pub const crossing = Voyage {
  id: 1,
  name: "Crossing",
  load_port: 1,
  discharge_port: 2,
  distance: 2400,
  parcel: 50_000,
  freight_rate: 20,
  port_days: 4,
  dues: 30_000,
}

pub const shallow_route = Route { voyage: crossing, from: deep_port, to: shallow_port }

pub const january = Period { first: day("2027-01-01"), last: day("2027-01-31") }

pub fn day(text: Str) -> Date { Date.parse(text) else panic("that isn't a date") }

pub fn spell(first: Str, last: Str) -> Spell {
  Spell { id: 1, ship: 1, reason: "Repairs", first: day(first), last: day(last) }
}

// Ann owns two handy ships, and Bo a deep one with twice the room that burns twice the fuel. At
// $500 a tonne their daily profits are:
//
//                 Crossing   Long haul
//     handy        20,000      35,000
//     deep         barred      56,500
pub fn small_pool() -> Pool {
  var pool = Pool(january)
  deep = Particulars { ..handy, capacity: 60_000, fuel_at_sea: 40, fuel_in_port: 10, draught: 14 }
  {
    pool.put_port(deep_port)
    pool.put_port(shallow_port)
    pool.put_voyage(crossing)
    pool.put_voyage(Voyage {
      ..crossing,
      id: 2,
      name: "Long haul",
      discharge_port: 1,
      freight_rate: 30,
    })

    pool.put_ship(Ship { id: 1, name: "Auk", owner: "Ann", particulars: handy })
    pool.put_ship(Ship { id: 2, name: "Brute", owner: "Bo", particulars: deep })
    pool.put_ship(Ship { id: 3, name: "Crake", owner: "Ann", particulars: handy })
  } catch refusal {
    panic("the sample was refused")
  }

  pool.set_weight(1, 50)
  pool.set_weight(2, 50)
  pool.fuel_price = 500
  pool.earnings = 1_000_000
  pool
}

pub fn close(edit pool: Pool) { pool.close(closing_statement(pool)) }

pub fn rename(edit pool: Pool, from: Name, to: Name) { pool.rename_owner(Rename { from, to }) }

pub fn give(edit pool: Pool, ship: Id, owner: Name) {
  pool.put_ship(Ship { ..pool.ships[ship], owner })
}

// Returns why a file is refused, or none if it opens.
pub fn fault_in(text: Str) -> Fault? {
  _ = read_file(text) catch fault { return fault }
  none
}

// Auk passes Brute at $376 a tonne, falls behind at $706 and passes her again at $1,501.
pub fn seesaw_pool() -> Pool {
  var pool = small_pool()
  thirsty = Particulars { ..handy, capacity: 40_000, fuel_at_sea: 40, fuel_in_port: 10 }
  pool.remove_ship(3)
  pool.put_ship(Ship { id: 2, name: "Brute", owner: "Bo", particulars: thirsty })
  pool.put_voyage(Voyage { ..crossing, parcel: 30_000, freight_rate: 11, dues: 0 })
  pool.put_voyage(Voyage { ..crossing, id: 2, name: "Long haul", freight_rate: 51, dues: 0 })
  pool.set_weight(1, 75)
  pool.set_weight(2, 25)
  pool
}
