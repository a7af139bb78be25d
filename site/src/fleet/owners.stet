// Each owner who has a ship, with the button that renames them.
import fields
import extra/data_table { actions_column, column }
import ../desk
import ../parts/listing { Listing }
import ../parts/owner { OwnerTag }
import ../rules/units { Id, Name }
import ./rename_dialog { RenameDialog }

// A row is known by its first ship, so its button keeps the focus when the name changes.
data OwnerRow { first_ship: Id, owner: Name, ships: Int }
OwnerRow is fields.Fields

const columns: List<data_table.Column> = [
  column("owner", "Owner"),
  column("ships", "Ships"),
  actions_column("Actions", width: 110),
]

pub view Owners() {
  var renaming: Name? = none
  live rows = desk.owners.map(row_for)
  live table = data_table.table(@rows, row => "{row.first_ship}", columns)

  if not @rows.is_empty() {
    <section class="panel owners">
      <h2>"Owners"</h2>
      <Listing rows={@table} label="Owners" empty="">
        view cell(row, field) {
          match field {
            "owner" => <span class="name"><OwnerTag owner={row.owner}/></span>
            "actions" => <button
              class="small"
              aria-label="Rename {row.owner}"
              on.click={@renaming = row.owner}
            >
              "Rename"
            </button>
            else => "{@table.cell_text(row, field)}"
          }
        }
      </Listing>
    </section>
  }
  if @renaming is some(owner) {
    <RenameDialog owner={owner} on.close={@renaming = none}/>
  }
}

fn row_for(owner: Text) -> OwnerRow {
  ships = desk.pool.ships.values().filter(ship => ship.owner == owner)
  OwnerRow { first_ship: ships[0].id, owner: ships[0].owner, ships: ships.size }
}
