// A statement as a file for a spreadsheet.
import csv
import ./service { Period }
import ./statement { Statement }

// Without this, Excel misreads names that aren't ASCII.
const byte_order_mark = "\u{feff}"

pub fn write(statement: Statement, period: Period) -> Text {
  var sheet = csv.Writer.for_people(',', [:general, :general, :words, :words])
  sheet.write_row(["First day", "Last day", "Owner", "Ship", "Points", "Days in service", "Payout"])
  for line in statement.lines {
    sheet.write_row([
      "{period.first}",
      "{period.last}",
      line.ship.owner,
      line.ship.name,
      "{line.points}",
      "{line.days}",
      "{line.payout}",
    ])
  }

  "{byte_order_mark}{sheet.take_text()}"
}
