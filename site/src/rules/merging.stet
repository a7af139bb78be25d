// Saves just what was changed in a form, since another tab may have changed the rest. Throughout,
// `was` is the value that the form was editing, `now` is what's in the form, and `saved` is what
// the pool has. If `was` is none, the form is adding a record. A ship's form holds more than its
// fields, and is saved by ship_form.stet.
import ./owners { can_rename }
import ./pool { Pool }
import ./rename_promises { is_renamed }
import ./renaming { Rename }
import ./service { Period, Spell, max_period_days }
import ./ships { Particulars, Port, Ship }
import ./units { Earnings, Id }
import ./voyages { Voyage }

// Why a form's save is refused before the pool is asked.
pub type FormRefusal =
  | removed
  | no_port_to_ban
  | spell_dates_clash
  | period_dates_clash
  | period_not_open
  | owner_was_renamed
  | owner_unknown

pub data Takings { period: Period, earnings: Earnings }

pub fn save_port(edit pool: Pool, was: Port?, now: Port) {
  pool.put_port(to_save(was, now, pool.ports.get(now.id), merge_port))
}

pub fn save_voyage(edit pool: Pool, was: Voyage?, now: Voyage) {
  pool.put_voyage(to_save(was, now, pool.voyages.get(now.id), merge_voyage))
}

pub fn save_spell(edit pool: Pool, was: Spell?, now: Spell) {
  pool.put_spell(to_save(was, now, pool.spells.get(now.id), merge_spell))
}

// The open period's dates can change, so it's known by the closed period that it `follows`.
pub fn save_takings(edit pool: Pool, follows: Period?, was: Takings, now: Takings) {
  spec is_open = follows == (old pool).last_closed()
  claim is_open or fails
  claim if fails { identical(pool, old pool) }
  claim if is_open and now == was { succeeds and pool == old pool }
  claim if is_open and was.period == old pool.period and was.earnings == old pool.earnings {
    succeeds == (every closed in old pool.closed { closed.period().is_before(now.period) })
      and (fails or (pool.period == now.period and pool.earnings == now.earnings))
  }

  if follows != pool.last_closed() { fail FormRefusal.period_not_open }
  pool.set_period(merge_period(was.period, now.period, pool.period))
  pool.earnings = merge(was.earnings, now.earnings, pool.earnings)
}

pub fn save_correction(edit pool: Pool, period: Period, was: Earnings, now: Earnings) {
  claim if now == was { succeeds and identical(pool, old pool) }

  if now != was { pool.correct_earnings(period, now) }
}

// A name can pass to another owner, so the form knows its owner by the name's renames when it
// opened, which are `seen`.
pub fn save_rename(edit pool: Pool, seen: [Rename], rename: Rename) {
  spec is_allowed = can_rename(old pool.ships, old pool.closed, rename)
  claim succeeds == ((old pool).renames_of(rename.from) == seen and is_allowed)
  claim if fails { identical(pool, old pool) } else { is_renamed(old pool, pool, rename) }

  if pool.renames_of(rename.from) != seen { fail FormRefusal.owner_was_renamed }
  pool.rename_owner(rename)
}

// Returns the record to put in the pool.
pub fn to_save<T: Copy + Owned>(
  was: T?,
  now: T,
  saved: read T?,
  merge_all: fn(T, T, T) -> T fails FormRefusal,
) -> T {
  edited = was else return now
  merge_all(edited, now, saved else fail FormRefusal.removed)
}

// If both tabs changed a field, this save is the later, and wins.
fn merge<T: Equal + Copy + Owned>(was: T, now: T, saved: T) -> T {
  if now == was { saved } else { now }
}

// Each port's ban is a field of its own. A list that changes is sorted, so that two ships with the
// same bans have equal particulars.
pub fn merge_bans(was: [Id], now: [Id], saved: [Id]) -> List<Id> {
  claim every port: Id {
    result.has(port) == if now.has(port) == was.has(port) { saved.has(port) } else { now.has(port) }
  }

  if now == was { return saved }
  kept = saved.filter(port => now.has(port) or not was.has(port))
  added = now.filter(port => not was.has(port) and not saved.has(port))
  (kept + added).sorted()
}

pub fn merge_ship(was: Ship, now: Ship, saved: Ship) -> Ship {
  claim if now == was { result == saved }
  claim if saved == was and now.particulars.banned_from == was.particulars.banned_from {
    result == now
  }

  Ship {
    id: merge(was.id, now.id, saved.id),
    name: merge(was.name, now.name, saved.name),
    owner: merge(was.owner, now.owner, saved.owner),
    particulars: merge_particulars(was.particulars, now.particulars, saved.particulars),
  }
}

fn merge_particulars(was: Particulars, now: Particulars, saved: Particulars) -> Particulars {
  Particulars {
    capacity: merge(was.capacity, now.capacity, saved.capacity),
    speed: merge(was.speed, now.speed, saved.speed),
    fuel_at_sea: merge(was.fuel_at_sea, now.fuel_at_sea, saved.fuel_at_sea),
    fuel_in_port: merge(was.fuel_in_port, now.fuel_in_port, saved.fuel_in_port),
    draught: merge(was.draught, now.draught, saved.draught),
    length: merge(was.length, now.length, saved.length),
    is_ice_class: merge(was.is_ice_class, now.is_ice_class, saved.is_ice_class),
    banned_from: merge_bans(was.banned_from, now.banned_from, saved.banned_from),
  }
}

fn merge_port(was: Port, now: Port, saved: Port) -> Port {
  claim if now == was { result == saved }
  claim if saved == was { result == now }

  Port {
    id: merge(was.id, now.id, saved.id),
    name: merge(was.name, now.name, saved.name),
    max_draught: merge(was.max_draught, now.max_draught, saved.max_draught),
    max_length: merge(was.max_length, now.max_length, saved.max_length),
    has_ice: merge(was.has_ice, now.has_ice, saved.has_ice),
  }
}

fn merge_voyage(was: Voyage, now: Voyage, saved: Voyage) -> Voyage {
  claim if now == was { result == saved }
  claim if saved == was { result == now }

  Voyage {
    id: merge(was.id, now.id, saved.id),
    name: merge(was.name, now.name, saved.name),
    load_port: merge(was.load_port, now.load_port, saved.load_port),
    discharge_port: merge(was.discharge_port, now.discharge_port, saved.discharge_port),
    distance: merge(was.distance, now.distance, saved.distance),
    parcel: merge(was.parcel, now.parcel, saved.parcel),
    freight_rate: merge(was.freight_rate, now.freight_rate, saved.freight_rate),
    port_days: merge(was.port_days, now.port_days, saved.port_days),
    dues: merge(was.dues, now.dues, saved.dues),
  }
}

fn merge_spell(was: Spell, now: Spell, saved: Spell) -> Spell {
  claim if now == was { succeeds and result == saved }
  claim if saved == was { succeeds and result == now }

  first = merge(was.first, now.first, saved.first)
  last = merge(was.last, now.last, saved.last)
  if last.day_number() < first.day_number() { fail FormRefusal.spell_dates_clash }
  Spell {
    id: merge(was.id, now.id, saved.id),
    ship: merge(was.ship, now.ship, saved.ship),
    reason: merge(was.reason, now.reason, saved.reason),
    first,
    last,
  }
}

fn merge_period(was: Period, now: Period, saved: Period) -> Period {
  first = merge(was.first, now.first, saved.first)
  last = merge(was.last, now.last, saved.last)
  if not 0 <= last.day_number() - first.day_number() < max_period_days {
    fail FormRefusal.period_dates_clash
  }

  Period { first, last }
}
