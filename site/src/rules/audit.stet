// Checks a history that was read, and so may have been edited by hand.
import ./books { ClosedPeriod, ClosingStatement, Entry, Settlement }
import ./names { is_same_name, name_key }
import ./service { Period }
import ./units { Id, Name, Usd }

pub type HistoryFault =
  | overlap(earlier: Period, later: Period)
  | does_not_add_up(Period)
  | keeps_days_of(ship: Text)
  | joins_owners(first: Text, second: Text)

// `fleet` has each ship's name, and `open` is the open period. Periods that are out of order count
// as an overlap.
pub fn first_history_fault(
  fleet: Map<Id, Name>,
  returned: [Id],
  history: [ClosedPeriod],
  open: Period,
) -> HistoryFault? {
  periods = history.map(closed => closed.period()) + [open]
  for i in 1..periods.size {
    if not periods[i - 1].is_before(periods[i]) { return :overlap(periods[i - 1], periods[i]) }
  }

  for closed in history {
    if first_joined(closed) is some((first, second)) { return :joins_owners(first, second) }
    if closed.kept_days.is_empty() { continue }
    for id, name in fleet {
      if closed.kept_days.has(id) and not returned.has(id) { return :keeps_days_of(name) }
    }
  }

  :does_not_add_up(try first_that_does_not_add_up(history))
}

// Returns the first period whose statement doesn't add up. In one that does, each payout and each
// adjustment is just what the statement's own earnings, points and days give.
pub fn first_that_does_not_add_up(history: [ClosedPeriod]) -> Period? {
  // How each period was last shared.
  var latest = Map<Period, Settlement>()
  for closed in history {
    // An owner may have been renamed between a period and its correction.
    ClosingStatement { shares, corrections, .. } = closed.statement_now()
    for i, correction in corrections {
      is_in_order = i == 0 or corrections[i - 1].period.is_before(correction.period)
      before = latest.get(correction.period) else return closed.period()
      if not (is_in_order and is_correction_of(correction, before)) { return closed.period() }
      latest[correction.period] = correction
    }

    has_each_ship_once =
      Set<Id>.of(shares.entries.map(entry => entry.ship)).size == shares.entries.size
    if not (has_each_ship_once and is_paid(shares, List<Usd>.filled(shares.entries.size, 0))) {
      return closed.period()
    }

    latest[shares.period] = shares
  }

  none
}

// Returns two different owners in a statement who now have the same name.
fn first_joined(closed: ClosedPeriod) -> (Name, Name)? {
  claim if result is none {
    every a in closed.statement.owners() {
      every b in closed.statement.owners() {
        is_same_name(a, b) or not is_same_name(closed.owner_now(a), closed.owner_now(b))
      }
    }
  }

  if closed.renamed.is_empty() { return none }
  owners = closed.statement.owners()
  var by_name_now = Map<Text, Name>()
  for at, then in owners {
    invariant every earlier in owners[..at] {
      by_name_now.get(name_key(closed.owner_now(earlier))) is some(one)
        and is_same_name(one, earlier)
    }

    first = by_name_now.get_or_insert(name_key(closed.owner_now(then)), then)
    if not is_same_name(first, then) { return (first, then) }
  }

  none
}

fn is_correction_of(correction: Settlement, before: Settlement) -> Bool {
  correction.entries.map(fixed_part) == before.entries.map(fixed_part)
    and is_paid(correction, before.shares())
}

// No correction changes these.
fn fixed_part(entry: Entry) -> Entry { Entry { ..entry, days: 0, amount: 0 } }

// Each entry's amount is her share less what she already had, and the shares equal the earnings.
fn is_paid(settlement: Settlement, already: [Usd]) -> Bool {
  shares = settlement.shares()
  shares.sum() == settlement.earnings
    and settlement.entries.map(entry => Usd(entry.amount))
      == List.filled_by(shares.size, i => shares[i] - already[i])
}
