// All that the desk has entered about one pool, and the changes that can be made to it.
import json { Json }
import ./books { ClosedPeriod, ClosingStatement, days_worked, only_her_own_spells_cost_her_days }
import ./closing { closing_statement }
import ./names { is_same_name }
import ./owners { can_rename, is_fleet_renamed, is_history_renamed }
import ./rating { Weight, Weighted }
import ./records { is_put, is_removed }
import ./renaming { Rename }
import ./service { Period, Spell, working_days }
import ./ships { Port, Ship }
import ./units { Earnings, FuelPrice, Id, Name }
import ./voyages { Route, Voyage }

pub const new_voyage_weight = 10

// Each voyage's weight, by its id. A voyage that's missing has none.
pub type Weights = Map<Id, Weight>

pub data Weighting { key id: Id, name: Name, weights: Weights }

// Why the pool refuses a change.
pub type Refusal =
  | name_taken
  | no_load_port
  | no_discharge_port
  | no_such_ship
  | port_in_use(voyage: Text)
  | not_after_closed(last_closed: Period)
  | statement_changed
  | no_ship_in_service(Period)
  | no_next_period
  | not_closed
  | owner_has_no_ship
  | name_of_owner
  | name_of_past_owner

pub type Pool {
  pub readonly ships: Map<Id, Ship>,
  pub readonly ports: Map<Id, Port>,
  pub readonly voyages: Map<Id, Voyage>,
  pub readonly spells: Map<Id, Spell>,
  pub readonly weightings: Map<Id, Weighting>,
  // The weights in use, which set the points and the payouts.
  pub weights: Weights,
  // The saved weighting that gains and losses are measured from.
  pub benchmark_id: Id? = none,
  pub fuel_price: FuelPrice,
  // The period that's open, and its earnings.
  pub readonly period: Period,
  pub earnings: Earnings,
  // Every rename so far, by which a form tells what has become of the owner that it named.
  pub readonly renames: List<Rename> = [],
  // The ships that were removed after a close, and entered again in a form that was still open.
  pub readonly returned: List<Id> = [],
  // The oldest is first.
  pub readonly closed: List<ClosedPeriod> = [],
}
  claim every id, ship in @ships { ship.id == id }
  claim every id, port in @ports { port.id == id }
  claim every id, weighting in @weightings { weighting.id == id }
  claim every id, spell in @spells { spell.id == id and @ships.has(spell.ship) }
  // No voyage is ever left without its ports, and so without their restrictions.
  claim every id, voyage in @voyages {
    voyage.id == id and @ports.has(voyage.load_port) and @ports.has(voyage.discharge_port)
  }
  // No two ships have the same name, and nor do two ports, voyages or weightings.
  // allow(slow-guard): Pairs are compared only when a pool is read, in under 0.1 s for 64 ships.
  claim every a, ship in @ships {
    every b, other in @ships { a >= b or not is_same_name(ship.name, other.name) }
  }
  // allow(slow-guard): As for ships.
  claim every a, port in @ports {
    every b, other in @ports { a >= b or not is_same_name(port.name, other.name) }
  }
  // allow(slow-guard): As for ships.
  claim every a, voyage in @voyages {
    every b, other in @voyages { a >= b or not is_same_name(voyage.name, other.name) }
  }
  // allow(slow-guard): As for ships.
  claim every a, weighting in @weightings {
    every b, other in @weightings { a >= b or not is_same_name(weighting.name, other.name) }
  }
  // An owner has one spelling, and so is paid one total.
  // allow(slow-guard): As for names.
  claim every _, ship in @ships {
    every _, other in @ships {
      ship.owner >= other.owner or not is_same_name(ship.owner, other.owner)
    }
  }
  // No other change, even one that's added later, alters the days out of a ship that stays.
  claim every method except [put_spell, remove_spell] {
    every id, spell in old @spells { @spells.get(id) == spell or not @ships.has(spell.ship) }
  }
  // No day is in two periods.
  claim every closed in @closed { closed.period().is_before(@period) }
  // allow(slow-guard): As for names.
  claim every later in 0..@closed.size {
    every earlier in 0..later { @closed[earlier].period().is_before(@closed[later].period()) }
  }
  // No closed period has money that no ship can share.
  claim every closed in @closed { closed.can_be_shared(@spells.values()) }
  // Each ship of a closed period has her spells still, or else the days that she last had.
  claim every closed in @closed {
    every entry in closed.statement.shares.entries {
      @ships.has(entry.ship) or closed.kept_days.has(entry.ship)
    }
  }
  // A ship that has never left the fleet has the days that her spells give, in every closed period.
  // allow(slow-guard): It looks once at each ship whose days are kept.
  claim every closed in @closed {
    every id, _ in closed.kept_days { not @ships.has(id) or @returned.has(id) }
  }
  // Only a correction changes what a closed period is shared by.
  claim every method except [put_spell, remove_spell, correct_earnings] {
    @closed.size >= old @closed.size and every i, closed in old @closed {
      @closed[i].earnings == closed.earnings and every entry in closed.statement.shares.entries {
        @closed[i].days_of(entry.ship, @spells.values())
          == closed.days_of(entry.ship, (old @spells).values())
      }
    }
  }
  // Only a rename changes who a closed period's owners now are.
  claim every method except [rename_owner] {
    @closed.size >= old @closed.size
      and every i, closed in old @closed { @closed[i].renamed == closed.renamed }
  }
  // A closed statement never changes, whatever change is added later.
  claim every method {
    @closed.size >= old @closed.size
      and every i, closed in old @closed { @closed[i].statement == closed.statement }
  }

pub Pool is Json

pub fn Pool.new(period: Period) -> Pool {
  Pool {
    ships: Map(),
    ports: Map(),
    voyages: Map(),
    spells: Map(),
    weightings: Map(),
    weights: Map(),
    fuel_price: 600,
    period,
    earnings: 0,
  }
}

// Each `put` adds a record, or replaces the one that has its id.
pub fn Pool.put_ship(edit self, ship: Ship) {
  claim fails
    == any id, other in old @ships { id != ship.id and is_same_name(other.name, ship.name.trim()) }

  claim if fails { identical(self, old self) }
  claim identical(self, Pool { ..old self, ships: @ships, returned: @returned })
  claim @returned == old @returned
    or (not old @ships.has(ship.id) and @returned == old @returned + [ship.id])
  claim if succeeds {
    @ships.get(ship.id) is some(entered)
      and is_put(old @ships, @ships, ship.id, entered)
      and entered.name == ship.name.trim()
      and (entered.owner == ship.owner.trim() or is_same_name(entered.owner, ship.owner.trim()))
      and entered.particulars == ship.particulars
  }

  others = @ships.values().filter(other => other.id != ship.id)
  if others.any(other => is_same_name(other.name, ship.name.trim())) { fail Refusal.name_taken }

  // A closed period keeps a ship's days only once she's removed, so this one is coming back, by a
  // form that was open meanwhile. Without a note of that, the pool couldn't be told from a file in
  // which kept days were edited to override her spells, and would be refused when it's next read.
  if @closed.any(closed => closed.kept_days.has(ship.id)) and not @returned.has(ship.id) {
    @returned.push(ship.id)
  }

  // An owner whose name is typed in another case is still the same owner.
  fleetmate: read Ship? = others.first_where(other => is_same_name(other.owner, ship.owner.trim()))
  @ships[ship.id] = Ship {
    ..ship,
    name: ship.name.trim(),
    owner: fleetmate?.owner else ship.owner.trim(),
  }
}

// Their ships take the new name, and each closed period notes it beside its statement.
pub fn Pool.rename_owner(edit self, rename: Rename) {
  claim succeeds == can_rename(old @ships, old @closed, rename)
  claim if fails {
    identical(self, old self)
  } else {
    is_fleet_renamed(old @ships, @ships, rename)
      and is_history_renamed(old @closed, @closed, rename)
  }

  claim identical(self, Pool { ..old self, ships: @ships, closed: @closed, renames: @renames })
  claim if succeeds and rename.to != rename.from { @renames == old @renames + [rename] }

  if not @ships.any((_, ship) => is_same_name(ship.owner, rename.from)) {
    fail Refusal.owner_has_no_ship
  }

  if @ships.any((_, ship) => rename.clashes_with(ship.owner)) { fail Refusal.name_of_owner }

  // Every owner in a closed statement has a total in History, under their present name.
  for closed in @closed {
    if closed.statement.owners().any(then => rename.clashes_with(closed.owner_now(then))) {
      fail Refusal.name_of_past_owner
    }
  }

  @ships = rename.fleet_after(@ships)
  prove every id, ship in @ships {
    (old @ships).get(id) is some(was)
      and ship.id == was.id
      and ship.name == was.name
      and ship.owner == rename.applied_to(was.owner)
  }

  prove every _, ship in @ships {
    ship.owner == rename.to or not is_same_name(ship.owner, rename.to)
  }

  @closed = @closed.map(closed => closed.after(rename))
  if rename.to != rename.from { @renames.push(rename) }
}

// Returns the renames that have freed this name, taken it or respelled it.
pub fn Pool.renames_of(self, name: Str) -> List<Rename> {
  @renames.filter(rename => is_same_name(rename.from, name) or is_same_name(rename.to, name))
}

// Her spells go with her, and no other ship's do. Each closed period keeps the days that she had.
pub fn Pool.remove_ship(edit self, id: Id) {
  claim is_removed(old @ships, @ships, id)
  claim identical(
    @spells.entry_list(),
    (old @spells).entry_list().filter(entry => entry.value.ship != id),
  )
  claim identical(self, Pool { ..old self, ships: @ships, spells: @spells, closed: @closed })
  claim @closed.size == old @closed.size

  @closed = @closed.map(closed => closed.keeping_days_of(id, @spells.values()))
  @spells.retain((_, spell) => spell.ship != id)
  prove every closed in @closed {
    every entry in closed.statement.shares.entries {
      if entry.ship != id {
        days_worked(closed.period(), entry.ship, @spells.values())
          == days_worked(closed.period(), entry.ship, (old @spells).values())
      }
    }
  } by {
    only_her_own_spells_cost_her_days(
      closed.period(),
      entry.ship,
      @spells.values(),
      (old @spells).values(),
    )
    only_her_own_spells_cost_her_days(
      closed.period(),
      entry.ship,
      (old @spells).values(),
      @spells.values(),
    )
  }

  @ships.retain((other, _) => other != id)
}

pub fn Pool.put_port(edit self, port: Port) {
  claim fails
    == any id, other in old @ports { id != port.id and is_same_name(other.name, port.name) }
  claim if fails { identical(self, old self) } else { is_put(old @ports, @ports, port.id, port) }
  claim identical(self, Pool { ..old self, ports: @ports })

  if @ports.any((id, other) => id != port.id and is_same_name(other.name, port.name)) {
    fail Refusal.name_taken
  }

  @ports[port.id] = port
}

pub fn Pool.remove_port(edit self, id: Id) {
  claim fails
    == any _, voyage in old @voyages { voyage.load_port == id or voyage.discharge_port == id }
  claim if fails { identical(self, old self) } else { is_removed(old @ports, @ports, id) }
  claim identical(self, Pool { ..old self, ports: @ports })

  for _, voyage in @voyages {
    if voyage.load_port == id or voyage.discharge_port == id {
      fail Refusal.port_in_use(voyage.name)
    }
  }

  @ports.retain((other, _) => other != id)
}

pub fn Pool.put_voyage(edit self, voyage: Voyage) {
  spec has_ports = old @ports.has(voyage.load_port) and old @ports.has(voyage.discharge_port)
  spec is_taken = any id, other in old @voyages {
    id != voyage.id and is_same_name(other.name, voyage.name)
  }

  claim succeeds == (has_ports and not is_taken)
  claim if fails {
    identical(self, old self)
  } else {
    is_put(old @voyages, @voyages, voyage.id, voyage)
  }

  claim identical(self, Pool { ..old self, voyages: @voyages, weights: @weights })
  claim if old @voyages.has(voyage.id) {
    identical(@weights, old @weights)
  } else if succeeds {
    is_put(old @weights, @weights, voyage.id, new_voyage_weight)
  }

  if not @ports.has(voyage.load_port) { fail Refusal.no_load_port }
  if not @ports.has(voyage.discharge_port) { fail Refusal.no_discharge_port }
  if @voyages.any((id, other) => id != voyage.id and is_same_name(other.name, voyage.name)) {
    fail Refusal.name_taken
  }

  if not @voyages.has(voyage.id) { @weights[voyage.id] = new_voyage_weight }
  @voyages[voyage.id] = voyage
}

pub fn Pool.remove_voyage(edit self, id: Id) {
  claim is_removed(old @voyages, @voyages, id)
  claim identical(self, Pool { ..old self, voyages: @voyages })

  @voyages.retain((other, _) => other != id)
}

pub fn Pool.put_spell(edit self, spell: Spell) {
  spec can_be_shared = every closed in old @closed {
    closed.can_be_shared(with_spell(old @spells, spell).values())
  }

  claim succeeds == (old @ships.has(spell.ship) and can_be_shared)
  claim if fails {
    identical(self, old self)
  } else {
    is_put(old @spells, @spells, spell.id, spell)
  }

  claim identical(self, Pool { ..old self, spells: @spells })

  if not @ships.has(spell.ship) { fail Refusal.no_such_ship }
  spells = with_spell(@spells, spell)
  for closed in @closed {
    if not closed.can_be_shared(spells.values()) {
      fail Refusal.no_ship_in_service(closed.period())
    }
  }

  @spells = spells
}

fn with_spell(take spells: Map<Id, Spell>, spell: Spell) -> Map<Id, Spell> {
  spells[spell.id] = spell
  spells
}

pub fn Pool.remove_spell(edit self, id: Id) {
  claim is_removed(old @spells, @spells, id)
  claim identical(self, Pool { ..old self, spells: @spells })

  @spells.retain((other, _) => other != id)
  prove every closed in @closed {
    every entry in closed.statement.shares.entries {
      days_worked(closed.period(), entry.ship, @spells.values())
        >= days_worked(closed.period(), entry.ship, (old @spells).values())
    }
  }
}

pub fn Pool.set_period(edit self, period: Period) {
  claim succeeds == every closed in old @closed { closed.period().is_before(period) }
  claim identical(self, if fails { old self } else { Pool { ..old self, period } })

  if @last_closed() is some(last) and not last.is_before(period) {
    fail Refusal.not_after_closed(last)
  }

  @period = period
}

// Fixes the open period's statement, which has to be the one that was shown, and opens the next.
pub fn Pool.close(edit self, shown: ClosingStatement) {
  spec can_be_paid = old @earnings == 0 or any entry in shown.shares.entries { entry.days > 0 }
  claim succeeds
    == (shown == closing_statement(old self) and can_be_paid and (old @period).next() is not none)
  claim if fails { identical(self, old self) }
  claim if succeeds {
    @closed == old @closed + [ClosedPeriod { statement: shown, earnings: old @earnings }]
      and (old @period).next() == @period
      and identical(self, Pool { ..old self, closed: @closed, period: @period, earnings: 0 })
  }

  if shown != closing_statement(self) { fail Refusal.statement_changed }
  if @earnings != 0 and shown.shares.entries.all(entry => entry.days == 0) {
    fail Refusal.no_ship_in_service(@period)
  }

  @period = @period.next() else fail Refusal.no_next_period
  @closed.push(ClosedPeriod { statement: shown, earnings: @earnings })
  @earnings = 0
}

pub fn Pool.correct_earnings(edit self, period: Period, earnings: Earnings) {
  claim succeeds == any closed in old @closed {
    closed.period() == period
      and (earnings == 0 or closed.has_ship_in_service((old @spells).values()))
  }

  claim if fails { identical(self, old self) }
  claim identical(self, Pool { ..old self, closed: @closed }) and @closed.size == old @closed.size
  claim every i, closed in old @closed {
    is_corrected = succeeds and closed.period() == period
    @closed[i] == if is_corrected { ClosedPeriod { ..closed, earnings } } else { closed }
  }

  at = @closed.find_where(closed => closed.period() == period) else fail Refusal.not_closed
  if earnings != 0 and not @closed[at].has_ship_in_service(@spells.values()) {
    fail Refusal.no_ship_in_service(period)
  }

  @closed[at].earnings = earnings
}

pub fn Pool.last_closed(self) -> Period? { (try @closed.last()).period() }

pub fn Pool.set_weight(edit self, voyage: Id, weight: Weight) {
  claim is_put(old @weights, @weights, voyage, weight)
  claim identical(self, Pool { ..old self, weights: @weights })

  @weights[voyage] = weight
}

// Saves the weights in place of any weighting of that name.
pub fn Pool.save_weighting(edit self, new_id: Id, name: Name, weights: Weights) {
  spec saved_id = (old self).weighting_named(name)?.id else new_id
  claim is_put(old @weightings, @weightings, saved_id, Weighting { id: saved_id, name, weights })

  claim identical(self, Pool { ..old self, weightings: @weightings })

  id = @weighting_named(name)?.id else new_id
  @weightings[id] = Weighting { id, name, weights }
}

pub fn Pool.remove_weighting(edit self, id: Id) {
  claim is_removed(old @weightings, @weightings, id)
  claim identical(self, Pool { ..old self, weightings: @weightings })

  @weightings.retain((other, _) => other != id)
}

pub fn Pool.weighting_named(self, name: Str) -> Weighting? {
  claim (result is none) == every _, other in @weightings { not is_same_name(other.name, name) }
  claim if result is some(found) {
    @weightings.get(found.id) == found and is_same_name(found.name, name)
  }

  @weightings.values().first_where(weighting => is_same_name(weighting.name, name))
}

// Until one is chosen, or once that's removed, the first saved weighting is the benchmark.
pub fn Pool.benchmark(self) -> Weighting? {
  claim (result is none) == @weightings.is_empty()
  claim if result is some(found) { identical(@weightings.get(found.id), result) }
  claim if @benchmark_id is some(id) and @weightings.has(id) {
    result?.id == id
  } else {
    result?.id == @weightings.keys().first()
  }

  if @benchmark_id is some(id) and @weightings.get(id) is some(chosen) { return chosen }
  @weightings.values().first()
}

pub fn Pool.is_using(self, weighting: Weighting) -> Bool {
  @voyages.all((id, _) => (@weights.get(id) else 0) == (weighting.weights.get(id) else 0))
}

// Returns each owner once, in the order of their first ships.
pub fn Pool.owners(self) -> List<Text> {
  claim every owner: Text {
    result.has(owner) == any _, ship in @ships { ship.owner == owner }
  }

  claim every i, owner in result { not result[..i].has(owner) }

  Set<Text>.of(@ships.values().map(ship => ship.owner)).into_list()
}

pub fn Pool.spells_of(self, ship: Id) -> List<Spell> {
  claim every _, spell in @spells { result.has(spell) == (spell.ship == ship) }
  claim every spell in result { @spells.get(spell.id) == spell }
  claim working_days(@period, result) == days_worked(@period, ship, @spells.values())

  @spells.values().filter(spell => spell.ship == ship)
}

pub fn Pool.route(self, voyage: Voyage) -> Route {
  Route {
    voyage,
    from: @ports.get(voyage.load_port) else panic("a voyage's ports exist"),
    to: @ports.get(voyage.discharge_port) else panic("a voyage's ports exist"),
  }
}

// Returns every voyage with its own ports and its weight.
pub fn Pool.basket(self, weights: Weights) -> List<Weighted> {
  claim result.map(item => item.route.voyage) == @voyages.values()
  claim every item in result {
    Route { voyage, from, to } = item.route
    item.weight == (weights.get(voyage.id) else 0)
      and @ports.get(voyage.load_port) == from
      and @ports.get(voyage.discharge_port) == to
  }

  @voyages.values().map(voyage => {
    Weighted { route: @route(voyage), weight: weights.get(voyage.id) else 0 }
  })
}
