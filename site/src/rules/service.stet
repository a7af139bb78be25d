// Periods, and the days in them on which a ship was in service.
import time { Date }
import ./units { Id, Name }

pub const max_period_days = 366

// The days whose earnings are being shared. Both ends are included.
pub data Period { first: Date, last: Date }
  where 0 <= last.day_number() - first.day_number() < max_period_days,
    "A period ends on or after its first day, and lasts a year at most."

// A run of days out of service. Both ends are included. Spells may overlap, and may reach outside
// the period.
pub data Spell { key id: Id, ship: Id, reason: Name, first: Date, last: Date }
  where first.day_number() <= last.day_number(), "The last day can't be before the first."

pub fn Period.days(self) -> Size { @last.day_number() - @first.day_number() + 1 }

// Returns how many days into the period a date is, which is negative for an earlier date.
pub fn Period.offset_of(self, date: Date) -> Int { date.day_number() - @first.day_number() }

pub fn Period.is_before(self, other: Period) -> Bool {
  @last.day_number() < other.first.day_number()
}

// The days from `first` to `last` include one of this period's.
pub fn Period.touches(self, first: Date, last: Date) -> Bool {
  max(first.day_number(), @first.day_number()) <= min(last.day_number(), @last.day_number())
}

// Returns the period that opens when this one is closed, or none if the calendar ends too soon.
pub fn Period.next(self) -> Period? {
  claim if result is some(next) { next.first.day_number() == @last.day_number() + 1 }
  claim if result is some(next) and not @is_whole_months() { next.days() == @days() }

  first = try @last.plus_days(1)
  if not @is_whole_months() { return Period { first, last: try @last.plus_days(@days()) } }
  months = @first.year_month().months_until(first.year_month())
  Period { first, last: (try @last.year_month().plus_months(months)).last_day() }
}

fn Period.is_whole_months(self) -> Bool {
  @first.day == 1 and @last == @last.year_month().last_day()
}

pub spec fn is_out_on(day: Int, spells: [Spell]) -> Bool {
  any spell in spells { spell.first.day_number() <= day <= spell.last.day_number() }
}

pub spec fn working_days(period: Period, spells: [Spell]) -> Int {
  days = range_list(period.first.day_number(), period.last.day_number() + 1)
  days.count(day => not is_out_on(day, spells))
}

fn Spell.covers(self, day: Int) -> Bool { @first.day_number() <= day <= @last.day_number() }

pub fn Period.days_in_service(self, spells: [Spell]) -> Size {
  claim result == working_days(self, spells)
  claim result <= @days()

  var count = 0
  for day in @first.day_number()..=@last.day_number() {
    if not spells.any(spell => spell.covers(day)) { count += 1 }
  }

  count
}

pub fn Period.days_lost_to(self, spell: Spell) -> Int { @days() - @days_in_service([spell]) }

// However the spells overlap, a ship never gains a day by having another entered.
pub proof fn a_spell_never_adds_days(period: Period, spells: [Spell], more: [Spell]) {
  require every spell in spells { more.has(spell) }
  claim working_days(period, more) <= working_days(period, spells)
}

// A ship that's never out has the whole period, and one that's out from end to end has none of it.
pub proof fn days_run_from_all_to_none(period: Period, spells: [Spell]) {
  claim working_days(period, []) == period.days()
  claim every spell in spells {
    if spell.first.day_number() <= period.first.day_number()
        and period.last.day_number() <= spell.last.day_number() {
      working_days(period, spells) == 0
    }
  }
}
