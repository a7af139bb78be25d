// The pool that a first visit shows. Its ships and owners are made up, and its ports' limits and
// its rates are only plausible.
import time { Date }
import ./pool { Pool }
import ./rating { Weight }
import ./service { Period, Spell }
import ./ships { Particulars, Port, Ship }
import ./units {
  Draught, Dues, FreightRate, Id, Knots, Length, Miles, Name, PortDays, Tonnes, TonnesADay,
}
import ./voyages { Voyage }

table Harbour | title: Name | draught: Draught | length: Length | has_ice: Bool {
  rotterdam   | "Rotterdam" | 20.0             | 380            | false
  jubail      | "Jubail"    | 16.0             | 300            | false
  houston     | "Houston"   | 14.5             | 290            | false
  santos      | "Santos"    | 14.5             | 250            | false
  porvoo      | "Porvoo"    | 15.3             | 280            | true
  new_york    | "New York"  | 13.0             | 250            | false
  lagos       | "Lagos"     | 12.5             | 210            | false
  dublin      | "Dublin"    | 10.8             | 190            | false
}

table Trade | title: Name | from: Harbour | to: Harbour | miles: Miles | parcel: Tonnes
    | rate: FreightRate | days: PortDays | dues: Dues {
  gulf     | "Gulf diesel"       | :jubail    | :rotterdam | 6400 | 90_000 | 43.00 | 5.0 | 620_000
  brazil   | "Brazil gasoil"     | :houston   | :santos    | 5600 | 65_000 | 39.50 | 5.0 | 140_000
  atlantic | "Atlantic gasoline" | :rotterdam | :new_york  | 3400 | 45_000 | 27.00 | 4.0 | 110_000
  africa   | "West Africa jet"   | :rotterdam | :lagos     | 4200 | 38_000 | 40.00 | 7.0 | 150_000
  baltic   | "Baltic winter"     | :porvoo    | :rotterdam | 1280 | 40_000 | 17.50 | 4.0 | 130_000
  irish    | "Irish Sea shuttle" | :rotterdam | :dublin    | 680  | 26_000 | 13.00 | 3.5 | 70_000
}

table Hull | title: Name | owner: Name | capacity: Tonnes | speed: Knots | at_sea: TonnesADay
    | in_port: TonnesADay | draught: Draught | length: Length | ice: Bool {
  atlas  | "Aegean Atlas" | "Kallis Maritime" | 90_000 | 14.5 | 52.0 | 8.0 | 14.4 | 244 | false
  titan  | "Aegean Titan" | "Kallis Maritime" | 68_000 | 14.5 | 47.0 | 7.0 | 12.9 | 228 | false
  arctic | "Arctic Tern"  | "Halvorsen Tank"  | 35_000 | 13.0 | 16.5 | 3.5 | 10.6 | 176 | true
  sooty  | "Sooty Tern"   | "Halvorsen Tank"  | 35_000 | 13.0 | 16.5 | 3.5 | 10.6 | 176 | true
  jade   | "Jade Orchid"  | "Lim Brothers"    | 47_000 | 13.5 | 21.0 | 4.0 | 12.2 | 183 | false
  coral  | "Coral Orchid" | "Lim Brothers"    | 45_000 | 14.0 | 31.0 | 5.0 | 12.0 | 183 | false
  niger  | "Niger Star"   | "Okafor Lines"    | 52_000 | 14.5 | 36.0 | 6.0 | 12.4 | 196 | true
  egret  | "Little Egret" | "Okafor Lines"    | 26_000 | 12.5 | 11.5 | 2.5 | 9.4  | 155 | false
}

pub fn example_pool() -> Pool {
  var pool = Pool(Period { first: december(1), last: december(31) })
  {
    for harbour in Harbour.all { pool.put_port(harbour.port()) }
    for trade in Trade.all { pool.put_voyage(trade.voyage()) }
    for hull in Hull.all { pool.put_ship(hull.ship()) }
    pool.put_spell(spell(1, :titan, "Dry dock", 7, 18))
    pool.put_spell(spell(2, :sooty, "Engine repairs", 20, 23))
    pool.put_spell(spell(3, :coral, "Tank cleaning", 2, 4))
  } catch _ {
    panic("the example is consistent")
  }

  save(edit pool, 1, "Pool agreement", [20, 20, 25, 15, 10, 10])
  save(edit pool, 2, "Long-haul boom", [45, 30, 15, 10, 0, 0])
  save(edit pool, 3, "Hard winter", [15, 15, 20, 10, 30, 10])
  pool.fuel_price = 620
  pool.earnings = 4_862_317.45
  pool
}

// The weights are in the order of the trades. They're also left in use.
fn save(edit pool: Pool, id: Id, name: Name, weights: [Weight]) {
  for trade in Trade.all { pool.set_weight(Int(trade), weights[Int(trade)]) }
  pool.save_weighting(id, name, pool.weights)
}

fn december(day: Int) -> Date { Date.of(2026, 12, day) else panic("December has that day") }

fn spell(id: Id, hull: Hull, reason: Name, first: Int, last: Int) -> Spell {
  Spell { id, ship: Int(hull), reason, first: december(first), last: december(last) }
}

fn Harbour.port(self) -> Port {
  Port {
    id: Int(self),
    name: @title,
    max_draught: @draught,
    max_length: @length,
    has_ice: @has_ice,
  }
}

fn Trade.voyage(self) -> Voyage {
  Voyage {
    id: Int(self),
    name: @title,
    load_port: Int(@from),
    discharge_port: Int(@to),
    distance: @miles,
    parcel: @parcel,
    freight_rate: @rate,
    port_days: @days,
    dues: @dues,
  }
}

fn Hull.ship(self) -> Ship {
  particulars = Particulars {
    capacity: @capacity,
    speed: @speed,
    fuel_at_sea: @at_sea,
    fuel_in_port: @in_port,
    draught: @draught,
    length: @length,
    is_ice_class: @ice,
    // One ship has failed an inspection, to show that kind of restriction.
    banned_from: if self is :coral { [Int(Harbour.new_york)] } else { [] },
  }

  Ship { id: Int(self), name: @title, owner: @owner, particulars }
}
