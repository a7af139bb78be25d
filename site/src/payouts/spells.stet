// Every spell out of service, including those outside the period, which have no place on a
// timeline.
import fields
import locale
import extra/data_table { actions_column, column }
import ../desk
import ../parts/forms { EditButton }
import ../parts/listing { Listing }
import ../rules/service { Spell }
import ../rules/units { Id }

data SpellRow { ship: Text, spell: Spell, days: Int }
SpellRow is fields.Fields

const columns: List<data_table.Column> = [
  column("ship", "Ship"),
  column("spell.reason", "Reason"),
  column("spell.first", "From"),
  column("spell.last", "To"),
  column("days", "Days in this period"),
  actions_column("Actions"),
]

pub view Spells(on.edit: Id) {
  live rows = desk.pool.spells.values().map(row_for)
  live table =
    data_table.table(@rows, row => "{row.spell.id}", columns, default_sort: "-spell.first")

  <Listing rows={@table} label="Spells out of service" empty="No ship has been out of service.">
    view cell(row, field) {
      match field {
        "spell.first" => "{locale.date(row.spell.first)}"
        "spell.last" => "{locale.date(row.spell.last)}"
        "actions" => <EditButton
          name="{row.spell.reason} of {row.ship}"
          on.click={on.edit(row.spell.id)}
        />
        else => "{@table.cell_text(row, field)}"
      }
    }
  </Listing>
}

fn row_for(spell: Spell) -> SpellRow {
  ship = desk.pool.ships.get(spell.ship) else panic("a spell's ship is in the pool")
  SpellRow { ship: ship.name, spell, days: desk.pool.period.days_lost_to(spell) }
}
