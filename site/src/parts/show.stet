// How figures are written, and which colour each owner and voyage has.
import locale
import ../desk
import ../rules/books { ClosingStatement }
import ../rules/service { Period }
import ../rules/ships { Port }
import ../rules/units { Usd }
import ../rules/voyages { Daily }

// The style sheet has this many colours for owners, and as many for voyages.
const colour_count = 8

pub fn owner_colour(owner: Str) -> Int {
  (desk.owners.find_where(other => other == owner) else 0) % colour_count
}

pub fn voyage_colour(position: Int) -> Int { position % colour_count }

pub fn fuel_price(price: Int) -> Text { locale.money(price, "USD", decimals: 0) }

pub fn dollars<D: Decimal>(amount: D) -> Text { locale.money(amount, "USD", decimals: 0) }

pub fn to_float(amount: Daily) -> F64 { F64(amount.units) / 1e6 }

// Returns how much of the best daily profit this one is, from 0 to 1.
pub fn fraction(profit: Daily, best: Daily) -> F64 {
  if profit <= 0 or best <= 0 { 0.0 } else { to_float(profit) / to_float(best) }
}

pub fn percent(part: Int, whole: Int) -> Text {
  locale.percent(F64(part) / F64(max(1, whole)), max_decimals: 1)
}

pub fn cents(amount: Usd) -> Text { locale.money(amount, "USD") }

pub fn period(days: Period) -> Text { "{locale.date(days.first)} to {locale.date(days.last)}" }

pub fn weighting(statement: ClosingStatement) -> Text { statement.weighting else "Unsaved weights" }

pub fn limits(port: Port) -> Text {
  "{port.max_draught} m deep, {port.max_length} m long{if port.has_ice { ", ice class only" } else { "" }}"
}
