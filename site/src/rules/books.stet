// What's kept of a period once it's closed. It has its own copy of every name and figure, so no
// later change to the pool reaches it.
import ./rating { Points, Weight }
import ./renaming { Rename }
import ./service { Period, Spell }
import ./sharing { Basis, Stake, basis_for, share_out }
import ./units { Amount, Earnings, FuelPrice, Id, Name, Usd }

// One ship's part in a settlement. `amount` is her payout, or in a correction her adjustment.
pub data Entry { ship: Id, name: Name, owner: Name, points: Points, days: Size, amount: Amount }
  where points >= 0

// One sharing of a period's earnings, with an entry for each ship in the fleet's order. Points
// average 100, so no ship has more than 100 for each ship.
pub data Settlement { period: Period, earnings: Earnings, entries: List<Entry> }
  where entries.all(
    entry => entry.days <= period.days() and entry.points.units <= 10_000 * entries.size
  )

fn Settlement.stakes(self) -> List<Stake> {
  @entries.map(entry => Stake { points: entry.points, days: entry.days })
}

pub fn Settlement.basis(self) -> Basis { basis_for(@earnings, @stakes()) }

// Returns each ship's whole share, which is nothing if no ship was in service.
pub fn Settlement.shares(self) -> List<Usd> {
  share_out(@earnings, @stakes()) else List<Usd>.filled(@entries.size, 0)
}

pub data VoyageWeight { voyage: Name, weight: Weight }

// All that a close fixes. `weighting` names the saved weighting that was in use, if one was.
pub data ClosingStatement {
  weighting: Name?,
  weights: List<VoyageWeight>,
  fuel_price: FuelPrice,
  shares: Settlement,
  // Each of these shares an earlier period again, by its corrected earnings and days.
  corrections: List<Settlement>,
}

// Returns each spelling once, among its shares and its corrections.
pub fn ClosingStatement.owners(self) -> List<Name> {
  claim every owner: Name {
    result.has(owner)
      == (@shares.entries.any(entry => entry.owner == owner)
        or @corrections.any(one => one.entries.any(entry => entry.owner == owner)))
  }

  entries = @shares.entries + @corrections.flat_map(correction => correction.entries)
  Set<Name>.of(entries.map(entry => entry.owner)).into_list()
}

pub data ClosedPeriod {
  statement: ClosingStatement,
  // As they were last corrected.
  earnings: Earnings,
  // A ship's spells go with her, so this has the days that each removed ship last had.
  kept_days: Map<Id, Size> = Map(),
  // Each owner who has since been renamed, from the statement's spelling to their latest name. Each
  // period has its own list, since a name that's freed can be someone else's in a later one.
  renamed: List<Rename> = [],
} where kept_days.all((_, days) => days <= statement.shares.period.days())

pub fn ClosedPeriod.period(self) -> Period { @statement.shares.period }

// It's none if they're the earnings that the period closed with.
pub fn ClosedPeriod.corrected_earnings(self) -> Earnings? {
  if @earnings == @statement.shares.earnings { none } else { @earnings }
}

pub fn ClosedPeriod.has_ship(self, ship: Id) -> Bool {
  @statement.shares.entries.any(entry => entry.ship == ship)
}

// Returns the present name of an owner in this statement.
pub fn ClosedPeriod.owner_now(self, then: Name) -> Name {
  @renamed.first_where(rename => rename.from == then)?.to else then
}

// Returns the statement as it would read with its owners' present names.
pub fn ClosedPeriod.statement_now(self) -> ClosingStatement {
  ClosingStatement {
    ..@statement,
    shares: @with_owners_now(@statement.shares),
    corrections: @statement.corrections.map(correction => @with_owners_now(correction)),
  }
}

fn ClosedPeriod.with_owners_now(self, settlement: Settlement) -> Settlement {
  Settlement {
    ..settlement,
    entries: settlement.entries.map(entry => Entry { ..entry, owner: @owner_now(entry.owner) }),
  }
}

pub fn ClosedPeriod.after(self, rename: Rename) -> ClosedPeriod {
  claim identical(result, ClosedPeriod { ..self, renamed: result.renamed })
  claim every then in @statement.owners() {
    result.owner_now(then) == rename.applied_to(@owner_now(then))
  }

  names =
    @statement.owners().map(then => Rename { from: then, to: rename.applied_to(@owner_now(then)) })
  ClosedPeriod { ..self, renamed: names.filter(one => one.to != one.from) }
}

pub spec fn days_worked(period: Period, ship: Id, spells: [Spell]) -> Int {
  days = range_list(period.first.day_number(), period.last.day_number() + 1)
  days.count(day => every spell in spells {
    spell.ship != ship or day < spell.first.day_number() or spell.last.day_number() < day
  })
}

pub proof fn only_her_own_spells_cost_her_days(
  period: Period,
  ship: Id,
  spells: [Spell],
  more: [Spell],
) {
  require every spell in spells { spell.ship != ship or more.has(spell) }
  claim days_worked(period, ship, more) <= days_worked(period, ship, spells)
}

// Returns a ship's corrected days in service, given all of the pool's spells.
pub fn ClosedPeriod.days_of(self, ship: Id, spells: [Spell]) -> Size {
  claim result == (@kept_days.get(ship) else days_worked(@period(), ship, spells))

  if @kept_days.get(ship) is some(days) { return days }
  @period().days_in_service(spells.filter(spell => spell.ship == ship))
}

pub fn ClosedPeriod.keeping_days_of(self, ship: Id, spells: [Spell]) -> ClosedPeriod {
  var kept = copy self
  if @has_ship(ship) { kept.kept_days[ship] = @days_of(ship, spells) }
  kept
}

pub fn ClosedPeriod.has_ship_in_service(self, spells: [Spell]) -> Bool {
  @statement.shares.entries.any(entry => @days_of(entry.ship, spells) > 0)
}

pub fn ClosedPeriod.can_be_shared(self, spells: [Spell]) -> Bool {
  @earnings == 0 or @has_ship_in_service(spells)
}
