// A statement as a file for a spreadsheet.
import csv
import ./books { ClosingStatement, Entry }
import ./dues { adjustments_in }
import ./service { Period }

// Without this, Excel misreads names that aren't ASCII.
const byte_order_mark = "\u{feff}"

pub fn write(statement: ClosingStatement) -> Text {
  var sheet = csv.Writer.for_people(',', [:general, :general, :words, :words])
  sheet.write_row([
    "First day", "Last day", "Owner", "Ship", "Points", "Days in service", "Payout", "Basis",
  ])

  shares = statement.shares
  basis = if shares.basis() is :points_and_days { "Points and days" } else { "Days alone" }
  for entry in shares.entries { sheet.write_row(row(shares.period, entry, basis)) }

  for adjustment in adjustments_in(statement) {
    sheet.write_row(row(adjustment.period, adjustment.entry, "Adjustment"))
  }

  "{byte_order_mark}{sheet.take_text()}"
}

fn row(period: Period, entry: Entry, basis: Str) -> List<Text> {
  [
    "{period.first}",
    "{period.last}",
    entry.owner,
    entry.name,
    "{entry.points}",
    "{entry.days}",
    "{entry.amount}",
    basis,
  ]
}
