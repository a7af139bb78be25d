// Each ship's payout, under her owner's total.
import fields
import locale
import extra/data_table { column }
import ../desk
import ../parts/owner { OwnerTag }
import ../parts/show
import ../rules/statement { Line }
import ../rules/units { Hundredths }

data LedgerRow { line: Line, point_days: Hundredths }
LedgerRow is fields.Fields

const columns: List<data_table.Column> = [
  column("line.ship.name", "Ship"),
  column("line.ship.owner", "Owner", hidden: true),
  column("line.days", "Days in service", width: 140),
  column("line.points", "Points", width: 100),
  column("point_days", "Point-days", width: 130),
  column("line.payout", "Payout", width: 190),
]

pub view Ledger() {
  live rows = desk.statement.lines.map(line => LedgerRow { line, point_days: line.point_days() })
  live table = data_table.table(@rows, row => "{row.line.ship.id}", columns, is_paged: false)
  live totals = desk.statement.by_owner()

  <data_table.GroupedTable
    table={@table}
    label="Payouts"
    group_by="line.ship.owner"
    empty="No ship has joined the pool yet."
  >
    view cell(row, field) {
      match field {
        "line.ship.name" => <OwnerTag owner={row.line.ship.owner} name={row.line.ship.name}/>
        "line.days" => "{row.line.days} of {desk.pool.period.days()}"
        "point_days" => "{locale.number(row.point_days, decimals: 2)}"
        "line.payout" => "{show.cents(row.line.payout)}"
        else => "{@table.cell_text(row, field)}"
      }
    }
    view subtotal(group, field) {
      if field == "line.payout" {
        <strong class="subtotal">{show.cents(@totals.get(group.name) else 0)}</strong>
      }
    }
  </data_table.GroupedTable>
}
