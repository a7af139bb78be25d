import fields
import icons { Icon }
import extra/data_table { actions_column, column }
import ../desk
import ../frame { Frame }
import ../parts/forms { EditButton }
import ../parts/listing { Listing }
import ../parts/owner { OwnerTag }
import ../parts/tanker { Tanker }
import ../rules/ships { Particulars, Ship }
import ../rules/units { Id }
import ./owners { Owners }
import ./ship_dialog { ShipDialog }

// What the dialog is open for. A new sister starts with another ship's particulars.
data Request { id: Id, sister_of: Ship? = none }

data ShipRow { ship: Ship, open_voyages: Int }
ShipRow is fields.Fields

const columns: List<data_table.Column> = [
  column("ship.name", "Ship"),
  column("ship.owner", "Owner"),
  column("ship.particulars.capacity", "Cargo, t"),
  column("ship.particulars.speed", "Knots"),
  column("ship.particulars.fuel_at_sea", "At sea, t/day"),
  column("ship.particulars.fuel_in_port", "In port, t/day"),
  column("ship.particulars.draught", "Draught, m"),
  column("ship.particulars.length", "Length, m"),
  column("open_voyages", "Voyages"),
  actions_column("Actions", width: 88),
]

view FleetScreen() at "/fleet" in Frame {
  var editing: Request? = none
  live rows = desk.pool.ships.values().map(ship => {
    ShipRow {
      ship,
      open_voyages: desk.basket.count(item => item.route.barrier(ship.particulars) is none),
    }
  })

  live table = data_table.table(@rows, row => "{row.ship.id}", columns)

  <title>"Fleet · Tanker Pool Points"</title>
  <header>
    <hgroup>
      <h1>"Fleet"</h1>
      <p>
        "A ship is rated on her particulars, whoever owns her, so identical ships get identical points."
      </p>
    </hgroup>
    <button class="primary" on.click={@editing = Request { id: desk.new_id() }}>
      <Icon name={icons.plus}/>"Add a ship"
    </button>
  </header>
  <section class="panel ships">
    <Listing rows={@table} label="Ships" empty="No ship has joined the pool yet.">
      view cell(row, field) {
        match field {
          "ship.name" => <ShipName ship={row.ship}/>
          "ship.owner" => <OwnerTag owner={row.ship.owner}/>
          "ship.particulars.capacity" => "{row.ship.particulars.capacity.with_commas()}"
          "open_voyages" => "{row.open_voyages} of {desk.basket.size}"
          "actions" => <ShipButtons ship={row.ship} on.open={@editing = value}/>
          else => "{@table.cell_text(row, field)}"
        }
      }
    </Listing>
  </section>
  <Owners/>
  if @editing is some(editing) {
    <ShipDialog
      key={editing.id}
      id={editing.id}
      sister_of={editing.sister_of}
      on.close={@editing = none}
    />
  }
}

view ShipName(ship: Ship) {
  <div class="ship">
    <div class="berth wide-only"><Tanker ship={ship}/></div>
    <div>
      <strong>{ship.name}</strong>
      <small>{remarks(ship.particulars).join(", ")}</small>
    </div>
  </div>
}

fn remarks(ship: Particulars) -> List<Text> {
  var found = List<Text>()
  if ship.is_ice_class { found.push("Ice class") }
  for id, port in desk.pool.ports {
    if ship.banned_from.has(id) { found.push("Refused by {port.name}") }
  }

  found
}

view ShipButtons(ship: Ship, on.open: Request) {
  <span class="buttons">
    <button
      class="ghost icon small"
      aria-label="Add a sister to {ship.name}"
      data-tip="Add a sister ship"
      on.click={on.open(Request { id: desk.new_id(), sister_of: ship })}
    >
      <Icon name={icons.copy_plus}/>
    </button>
    <EditButton name={ship.name} on.click={on.open(Request { id: ship.id })}/>
  </span>
}
