// Totals what statements give each owner. A closed statement keeps the spelling of its time, so
// names that count as the same are one owner here.
import ./books { ClosedPeriod, ClosingStatement, Entry }
import ./names { name_key }
import ./service { Period }
import ./units { Usd }

pub data Adjustment { period: Period, entry: Entry }

// Returns those that aren't zero, oldest period first.
pub fn adjustments_in(statement: ClosingStatement) -> List<Adjustment> {
  claim every one: Adjustment {
    result.has(one)
      == (one.entry.amount != 0 and any correction in statement.corrections {
        correction.period == one.period and correction.entries.has(one.entry)
      })
  }

  statement.corrections.flat_map(correction => {
    correction.entries
      .filter(entry => entry.amount != 0)
      .map(entry => Adjustment { period: correction.period, entry })
  })
}

pub data Due { owner: Text, share: Usd = 0, adjustments: Usd = 0 }

pub fn Due.total(self) -> Usd { @share + @adjustments }

pub spec fn cents_for(key: Str, entries: [Entry]) -> Int {
  entries.filter(entry => name_key(entry.owner) == key).sum(entry => entry.amount.units)
}

// Returns each owner's totals under their `name_key`, with the spelling that comes first.
pub fn dues_in(statements: [ClosingStatement]) -> Map<Text, Due> {
  spec paid = statements.flat_map(statement => statement.shares.entries)
  spec adjusted = statements.flat_map(adjustments_in).map(one => one.entry)
  claim every key: Text {
    (result.get(key)?.share.units else 0) == cents_for(key, paid)
      and (result.get(key)?.adjustments.units else 0) == cents_for(key, adjusted)
  }

  claim every key, due in result { name_key(due.owner) == key }

  var dues = Map<Text, Due>()
  for at, entry in statements.flat_map(statement => statement.shares.entries) {
    invariant every key: Text {
      (dues.get(key)?.share.units else 0) == cents_for(key, paid[..at])
        and (dues.get(key)?.adjustments.units else 0) == 0
    }

    dues.get_or_insert(name_key(entry.owner), Due { owner: entry.owner }).share += entry.amount
  }

  for at, entry in statements.flat_map(adjustments_in).map(one => one.entry) {
    invariant every key: Text {
      (dues.get(key)?.share.units else 0) == cents_for(key, paid)
        and (dues.get(key)?.adjustments.units else 0) == cents_for(key, adjusted[..at])
    }

    dues.get_or_insert(name_key(entry.owner), Due {
      owner: entry.owner,
    }).adjustments += entry.amount
  }

  dues
}

// Returns the years in which a closed period ends, newest first.
pub fn years_of(history: [ClosedPeriod]) -> List<Int> {
  Set<Int>.of(history.reversed().map(closed => Int(closed.period().last.year))).into_list()
}

// An owner is spelled as on the year's latest statement, unless they've been renamed since.
pub fn dues_in_year(history: [ClosedPeriod], year: Int) -> Map<Text, Due> {
  ending = history.filter(closed => closed.period().last.year == year)
  dues_in(ending.reversed().map(closed => closed.statement_now()))
}
