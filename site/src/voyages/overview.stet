// Every ship's daily profit on every voyage, and the rating that they average to.
import fields
import extra/data_table { column }
import ../desk
import ../parts/listing { Listing }
import ../parts/owner { OwnerTag }
import ../parts/show
import ../rules/ships { Ship }
import ../rules/voyages { Daily, Route }

data RatingRow { ship: Ship, rating: Daily }
RatingRow is fields.Fields

pub view Overview() {
  live rows = desk.reckoning.lines.map(line => RatingRow { ship: line.ship, rating: line.rating })
  live table = data_table.table(@rows, row => "{row.ship.id}", columns())
  live best = desk.basket.flat_map(item => profits_on(item.route)).max() else 0

  <p class="muted">
    "Each ship’s daily profit with fuel at {show.fuel_price(desk.pool.fuel_price)} a tonne. Her rating is their weighted average, in which a loss, or a voyage that she can’t make, counts as nothing."
  </p>
  <div class="overview">
    <Listing
      rows={@table}
      label="Daily profits"
      pins_first={true}
      has_amounts={true}
      empty="No ship has joined the pool yet."
    >
      view cell(row, field) {
        match field {
          "ship.name" => <OwnerTag owner={row.ship.owner} name={row.ship.name}/>
          "rating" => <strong>{show.dollars(row.rating)}</strong>
          else => {
            item = desk.basket.first_where(item => "{item.route.voyage.id}" == field) else return
            <Profit route={item.route} ship={row.ship} best={@best}/>
          }
        }
      }
    </Listing>
  </div>
}

// A voyage's column is known by the voyage's id.
fn columns() -> List<data_table.Column> {
  total_weight = desk.basket.sum(item => item.weight)
  voyages = desk.basket.map(item => {
    heading = "{item.route.voyage.name} ({show.percent(item.weight, total_weight)})"
    column("{item.route.voyage.id}", heading, numeric: true, has_data: false)
  })

  [column("ship.name", "Ship", cell_class: "wrap")] + voyages + [column("rating", "Rating")]
}

fn profits_on(route: Route) -> List<Daily> {
  admitted = desk.pool.ships.values().filter(ship => route.barrier(ship.particulars) is none)
  admitted.map(ship => profit_of(route, ship))
}

fn profit_of(route: Route, ship: Ship) -> Daily {
  route.voyage.estimate(ship.particulars).profit_line().at(desk.pool.fuel_price)
}

view Profit(route: Route, ship: Ship, best: Daily) {
  if route.barrier(ship.particulars) is some((port, barrier)) {
    <span class="tile barred" data-tip="She can’t enter {port.name}">{barrier.label}</span>
  } else {
    profit = profit_of(route, ship)
    <span class="tile" class.danger={profit < 0} style.--heat={show.fraction(profit, best)}>
      {show.dollars(profit)}
    </span>
  }
}
