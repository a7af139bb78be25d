// The tables of owners' totals and ships' adjustments, which Payouts and History share. Their
// owners may have left the pool, and so have no colour.
import fields
import extra/data_table { column }
import ../rules/dues { Adjustment, Due }
import ../rules/units { Usd }
import ./listing { Listing }
import ./show

data DueRow { owner: Text, share: Usd, adjustments: Usd, total: Usd }
DueRow is fields.Fields

pub view OwnerTotals(dues: List<Due>, label: Str, total_label: Str) {
  live columns: List<data_table.Column> = [
    column("owner", "Owner", cell_class: "wrap"),
    column("share", "Share"),
    column("adjustments", "Adjustments"),
    column("total", total_label),
  ]

  live rows = dues.map(due => {
    DueRow { owner: due.owner, share: due.share, adjustments: due.adjustments, total: due.total() }
  })

  live table = data_table.table(@rows, row => row.owner, @columns, default_sort: "owner")

  <div class="totals">
    <Listing
      rows={@table}
      label={label}
      has_amounts={true}
      empty="No owner has a share or an adjustment."
    >
      view cell(row, field) {
        match field {
          "share" => "{show.cents(row.share)}"
          "adjustments" => "{show.cents(row.adjustments)}"
          "total" => <strong>{show.cents(row.total)}</strong>
          else => "{@table.cell_text(row, field)}"
        }
      }
    </Listing>
  </div>
}

data AdjustmentRow { item: Adjustment }
AdjustmentRow is fields.Fields

const adjustment_columns: List<data_table.Column> = [
  column("item.entry.name", "Ship", cell_class: "wrap"),
  column("item.entry.owner", "Owner then", cell_class: "wrap"),
  column("item.period.first", "Period", cell_class: "wrap"),
  column("item.entry.points", "Points"),
  column("item.entry.days", "Corrected days"),
  column("item.entry.amount", "Adjustment"),
]

pub view Adjustments(adjustments: List<Adjustment>, empty: Str) {
  live rows = adjustments.map(item => AdjustmentRow { item })
  live table = data_table.table(
    @rows,
    row => "{row.item.period.first} {row.item.entry.ship}",
    adjustment_columns,
  )

  if adjustments.is_empty() {
    <p class="muted">{empty}</p>
  } else {
    <Listing rows={@table} label="Adjustments" has_amounts={true} empty={empty}>
      view cell(row, field) {
        match field {
          "item.period.first" => "{show.period(row.item.period)}"
          "item.entry.days" => "{row.item.entry.days} of {row.item.period.days()}"
          "item.entry.amount" => "{show.cents(row.item.entry.amount)}"
          else => "{@table.cell_text(row, field)}"
        }
      }
    </Listing>
  }
}
