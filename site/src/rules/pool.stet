// All that the desk has entered about one pool, and the changes that can be made to it.
import json { Json }
import unicode
import ./rating { Weight, Weighted }
import ./service { Period, Spell }
import ./ships { Port, Ship }
import ./units { Earnings, FuelPrice, Id, Name }
import ./voyages { Route, Voyage }

pub const new_voyage_weight = 10

// Each voyage's weight, by its id. A voyage that's missing has none.
pub type Weights = Map<Id, Weight>

pub data Weighting { key id: Id, name: Name, weights: Weights }

pub type Refusal = name_taken | no_such_port | no_such_ship | port_in_use(voyage: Text)

pub type Pool {
  pub readonly ships: Map<Id, Ship>,
  pub readonly ports: Map<Id, Port>,
  pub readonly voyages: Map<Id, Voyage>,
  pub readonly spells: Map<Id, Spell>,
  pub readonly weightings: Map<Id, Weighting>,
  // The weights in use, which set the points and the payouts.
  pub weights: Weights,
  // The saved weighting that gains and losses are measured from.
  pub benchmark_id: Id? = none,
  pub fuel_price: FuelPrice,
  pub period: Period,
  pub earnings: Earnings,
}
  claim every id, ship in @ships { ship.id == id }
  claim every id, port in @ports { port.id == id }
  claim every id, weighting in @weightings { weighting.id == id }
  claim every id, spell in @spells { spell.id == id and @ships.has(spell.ship) }
  // No voyage is ever left without its ports, and so without their restrictions.
  claim every id, voyage in @voyages {
    voyage.id == id and @ports.has(voyage.load_port) and @ports.has(voyage.discharge_port)
  }

pub Pool is Json

pub fn Pool.new(period: Period) -> Pool {
  Pool {
    ships: Map(),
    ports: Map(),
    voyages: Map(),
    spells: Map(),
    weightings: Map(),
    weights: Map(),
    fuel_price: 600,
    period,
    earnings: 0,
  }
}

pub fn is_same_name(a: Str, b: Str) -> Bool { unicode.name_key(a) == unicode.name_key(b) }

// Each `put` adds a record, or replaces the one that has its id.
pub fn Pool.put_ship(edit self, ship: Ship) {
  others = @ships.values().filter(other => other.id != ship.id)
  if others.any(other => is_same_name(other.name, ship.name)) { fail Refusal.name_taken }

  // An owner whose name is typed in another case is still the same owner.
  fleetmate: read Ship? = others.first_where(other => is_same_name(other.owner, ship.owner))
  @ships[ship.id] = Ship {
    ..ship,
    name: ship.name.trim(),
    owner: fleetmate?.owner else ship.owner.trim(),
  }
}

pub fn Pool.remove_ship(edit self, id: Id) {
  @spells.retain((_, spell) => spell.ship != id)
  @ships.retain((other, _) => other != id)
}

pub fn Pool.put_port(edit self, port: Port) {
  if @ports.any((id, other) => id != port.id and is_same_name(other.name, port.name)) {
    fail Refusal.name_taken
  }

  @ports[port.id] = port
}

pub fn Pool.remove_port(edit self, id: Id) {
  for _, voyage in @voyages {
    if voyage.load_port == id or voyage.discharge_port == id {
      fail Refusal.port_in_use(voyage.name)
    }
  }

  @ports.retain((other, _) => other != id)
}

pub fn Pool.put_voyage(edit self, voyage: Voyage) {
  if not @ports.has(voyage.load_port) or not @ports.has(voyage.discharge_port) {
    fail Refusal.no_such_port
  }

  if @voyages.any((id, other) => id != voyage.id and is_same_name(other.name, voyage.name)) {
    fail Refusal.name_taken
  }

  if not @voyages.has(voyage.id) { @weights[voyage.id] = new_voyage_weight }
  @voyages[voyage.id] = voyage
}

pub fn Pool.remove_voyage(edit self, id: Id) { @voyages.retain((other, _) => other != id) }

pub fn Pool.put_spell(edit self, spell: Spell) {
  if not @ships.has(spell.ship) { fail Refusal.no_such_ship }
  @spells[spell.id] = spell
}

pub fn Pool.remove_spell(edit self, id: Id) { @spells.retain((other, _) => other != id) }

pub fn Pool.set_weight(edit self, voyage: Id, weight: Weight) { @weights[voyage] = weight }

// Saves the weights in use, in place of any weighting of that name.
pub fn Pool.save_weighting(edit self, new_id: Id, name: Name) {
  id = @weighting_named(name)?.id else new_id
  @weightings[id] = Weighting { id, name, weights: @weights }
}

pub fn Pool.remove_weighting(edit self, id: Id) { @weightings.retain((other, _) => other != id) }

pub fn Pool.weighting_named(self, name: Str) -> Weighting? {
  @weightings.values().first_where(weighting => is_same_name(weighting.name, name))
}

// Until one is chosen, or once that's removed, the first saved weighting is the benchmark.
pub fn Pool.benchmark(self) -> Weighting? {
  if @benchmark_id is some(id) and @weightings.get(id) is some(chosen) { return chosen }
  @weightings.values().first()
}

pub fn Pool.is_using(self, weighting: Weighting) -> Bool {
  @voyages.all((id, _) => (@weights.get(id) else 0) == (weighting.weights.get(id) else 0))
}

// Returns each owner once, in the order of their first ships.
pub fn Pool.owners(self) -> List<Text> {
  Set<Text>.of(@ships.values().map(ship => ship.owner)).into_list()
}

pub fn Pool.spells_of(self, ship: Id) -> List<Spell> {
  claim every _, spell in @spells { result.has(spell) == (spell.ship == ship) }
  claim every spell in result { @spells.get(spell.id) == spell }

  @spells.values().filter(spell => spell.ship == ship)
}

pub fn Pool.route(self, voyage: Voyage) -> Route {
  Route {
    voyage,
    from: @ports.get(voyage.load_port) else panic("a voyage's ports exist"),
    to: @ports.get(voyage.discharge_port) else panic("a voyage's ports exist"),
  }
}

// Returns every voyage with its own ports and its weight.
pub fn Pool.basket(self, weights: Weights) -> List<Weighted> {
  claim result.map(item => item.route.voyage) == @voyages.values()
  claim every item in result {
    Route { voyage, from, to } = item.route
    item.weight == (weights.get(voyage.id) else 0)
      and @ports.get(voyage.load_port) == from
      and @ports.get(voyage.discharge_port) == to
  }

  @voyages.values().map(voyage => {
    Weighted { route: @route(voyage), weight: weights.get(voyage.id) else 0 }
  })
}
