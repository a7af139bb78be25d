// One voyage's sums for each ship, laid out so that they can be checked by hand.
import fields
import locale
import extra/data_table { column }
import ../desk
import ../parts/listing { Listing }
import ../parts/owner { OwnerTag }
import ../parts/show
import ../rules/ships { Ship }
import ../rules/units { Hundredths, Usd }
import ../rules/voyages { Daily, Route, Thousandths }

data Sums {
  cargo: Int,
  days: Hundredths,
  freight: Usd,
  fuel: Thousandths,
  fuel_bill: Thousandths,
  dues: Usd,
  daily_profit: Daily,
}

// A ship that can't make the voyage has no sums, and `barrier` says why.
data SheetRow { ship: Ship, sums: Sums?, barrier: Text? }
SheetRow is fields.Fields

const columns: List<data_table.Column> = [
  column("ship.name", "Ship", cell_class: "wrap"),
  column("sums.cargo", "Cargo, t"),
  column("sums.days", "Days"),
  column("sums.fuel", "Fuel, t"),
  column("sums.freight", "Freight"),
  column("sums.fuel_bill", "Less fuel"),
  column("sums.dues", "Less dues"),
  column("sums.daily_profit", "Profit a day"),
]

pub view Worksheet(route: Route) {
  live rows = desk.pool.ships.values().map(ship => row_for(ship, route))
  live table =
    data_table.table(@rows, row => "{row.ship.id}", columns, default_sort: "-sums.daily_profit")
  live best = @rows.filter_map(row => row.sums?.daily_profit).max() else 0

  <div class="worksheet">
    <Listing
      rows={@table}
      label="Worksheet"
      has_amounts={true}
      empty="No ship has joined the pool yet."
    >
      view cell(row, field) {
        if field == "ship.name" {
          <OwnerTag owner={row.ship.owner} name={row.ship.name}/>
        } else if row.sums is some(sums) {
          <Figure sums={sums} field={field} best={@best}/>
        } else if field == "sums.daily_profit" {
          <span class="muted">{row.barrier else ""}</span>
        }
      }
    </Listing>
  </div>
}

fn row_for(ship: Ship, route: Route) -> SheetRow {
  if route.barrier(ship.particulars) is some((port, barrier)) {
    return SheetRow { ship, sums: none, barrier: "{port.name}: {barrier.label.lower_ascii()}" }
  }

  estimate = route.voyage.estimate(ship.particulars)
  sums = Sums {
    cargo: estimate.cargo,
    days: estimate.days,
    freight: estimate.freight,
    fuel: estimate.fuel,
    fuel_bill: estimate.fuel_bill(desk.pool.fuel_price),
    dues: estimate.dues,
    daily_profit: estimate.profit_line().at(desk.pool.fuel_price),
  }

  SheetRow { ship, sums, barrier: none }
}

view Figure(sums: Sums, field: Str, best: Daily) {
  match field {
    "sums.cargo" => "{sums.cargo.with_commas()}"
    "sums.days" => "{sums.days}"
    "sums.fuel" => "{locale.number(sums.fuel, decimals: 3)}"
    "sums.freight" => "{show.dollars(sums.freight)}"
    "sums.fuel_bill" => "{show.dollars(sums.fuel_bill)}"
    "sums.dues" => "{show.dollars(sums.dues)}"
    else => <span class="profit">
      <span class="bar wide-only" style.--part={show.fraction(sums.daily_profit, best)}></span>
      <strong class.danger={sums.daily_profit < 0}>{show.dollars(sums.daily_profit)}</strong>
    </span>
  }
}
