// Each ship's payout, under her owner's total.
import fields
import icons { Icon }
import locale
import extra/data_table { actions_column, column }
import ../desk
import ../parts/owner { OwnerTag }
import ../parts/show
import ../rules/reckoning { Line }
import ../rules/units { Hundredths, Id }
import ./timeline { Timeline }

data LedgerRow { line: Line, point_days: Hundredths }
LedgerRow is fields.Fields

const columns: List<data_table.Column> = [
  column("line.ship.name", "Ship", width: 230),
  column("line.ship.owner", "Owner", hidden: true),
  column("line.days", "Days", width: 110),
  column("line.points", "Points", width: 85),
  column("point_days", "Point-days", width: 110),
  column("line.payout", "Payout", width: 180),
  column("timeline", "Service", has_data: false),
  actions_column("Actions"),
]

pub view Ledger(on.add_spell: Id, on.edit_spell: Id) {
  live rows = desk.reckoning.lines.map(line => LedgerRow { line, point_days: line.point_days() })
  live table = data_table.table(@rows, row => "{row.line.ship.id}", columns, is_paged: false)
  live totals = desk.reckoning.by_owner()

  <data_table.GroupedTable
    table={@table}
    label="Payouts"
    group_by="line.ship.owner"
    class="in-pane"
    empty="No ship has joined the pool yet."
  >
    view cell(row, field) {
      match field {
        "line.ship.name" => <OwnerTag owner={row.line.ship.owner} name={row.line.ship.name}/>
        "timeline" => <Timeline ship={row.line.ship} on.edit={on.edit_spell(value)}/>
        "actions" => <AddSpellButton
          name={row.line.ship.name}
          on.click={on.add_spell(row.line.ship.id)}
        />
        "line.days" => "{row.line.days} of {desk.pool.period.days()}"
        "point_days" => "{locale.number(row.point_days, decimals: 2)}"
        "line.payout" => "{show.cents(row.line.payout)}"
        else => "{@table.cell_text(row, field)}"
      }
    }
    view subtotal(group, field) {
      if field == "line.payout" {
        <strong class="subtotal">{show.cents(@totals.get(group.name) else 0)}</strong>
      }
    }
  </data_table.GroupedTable>
}

view AddSpellButton(name: Str, ...button) {
  <button
    class="ghost icon small"
    aria-label="Take {name} out of service"
    data-tip="Add days out of service"
    ...
  >
    <Icon name={icons.wrench}/>
  </button>
}
