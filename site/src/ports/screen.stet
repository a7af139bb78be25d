import fields
import icons { Icon }
import extra/data_table { actions_column, column }
import ../desk
import ../frame { Frame }
import ../parts/forms { EditButton }
import ../parts/listing { Listing }
import ../parts/show
import ../rules/ships { Port }
import ../rules/units { Id }
import ./harbour { Harbour }
import ./port_dialog { PortDialog }

data PortRow { port: Port, ships_admitted: Int }
PortRow is fields.Fields

const columns: List<data_table.Column> = [
  column("port.name", "Port"),
  column("port.max_draught", "Draught"),
  column("port.max_length", "Length"),
  column("ships_admitted", "Ships"),
  actions_column("Actions"),
]

view PortsScreen(port: Id? = none) at "/ports" in Frame {
  var editing: Id? = none
  live rows = desk.pool.ports.values().map(row_for)
  live table = data_table.table(@rows, row => "{row.port.id}", columns)

  // Until one is chosen, the port that turns most ships away has the most to show.
  live shown = (@rows.first_where(row => row.port.id == port)
    else @rows.min_by(row => row.ships_admitted))?.port

  <title>"Ports · Tanker Pool Points"</title>
  <header>
    <hgroup>
      <h1>"Ports"</h1>
      <p>
        "A ship gets no credit for a voyage unless she can enter both of its ports. Choose one to see who fits."
      </p>
    </hgroup>
    <button class="primary" on.click={@editing = desk.new_id()}>
      <Icon name={icons.plus}/>"Add a port"
    </button>
  </header>
  <div class="quay">
    <section class="panel ports">
      <Listing
        rows={@table}
        label="Ports"
        cards={false}
        empty="Add the ports that your voyages call at."
      >
        view cell(row, field) {
          match field {
            "port.name" => {
              <a
                class="row-link"
                href="/ports?port={row.port.id}"
                aria-current={if row.port.id == @shown?.id { "true" }}
              >
                {row.port.name}
              </a>
              if row.port.has_ice { " " <span class="badge">"Ice"</span> }
            }
            "ships_admitted" => "{row.ships_admitted} of {desk.pool.ships.size}"
            "actions" => <EditButton name={row.port.name} on.click={@editing = row.port.id}/>
            else => "{@table.cell_text(row, field)} m"
          }
        }
      </Listing>
    </section>
    if @shown is some(shown) and not desk.pool.ships.is_empty() {
      <section class="panel harbour">
        <header>
          <h2>"Who can enter {shown.name}"</h2><p class="muted">{show.limits(shown)}</p>
        </header>
        <Harbour port={shown}/>
      </section>
    }
  </div>
  if @editing is some(id) {
    <PortDialog id={id} on.close={@editing = none}/>
  }
}

fn row_for(port: Port) -> PortRow {
  PortRow {
    port,
    ships_admitted: desk.pool.ships.count((_, ship) => port.barrier(ship.particulars) is none),
  }
}
