// The closed periods, and what each owner got in each year.
import fields
import extra/data_table { column }
import ../desk
import ../frame { Frame }
import ../parts/listing { Listing }
import ../parts/show
import ../parts/totals { OwnerTotals }
import ../rules/books { ClosedPeriod }
import ../rules/dues { dues_in_year, years_of }
import ../rules/service { Period }
import ../rules/units { Usd }

view HistoryScreen() at "/history" in Frame {
  <title>"History · Tanker Pool Points"</title>
  <header>
    <hgroup>
      <h1>"History"</h1>
      <p>"Open a closed period to see its statement, or to correct its earnings."</p>
    </hgroup>
  </header>
  <section class="panel periods"><Periods/></section>
  for year in years_of(desk.pool.closed) { <Year year={year}/> }
}

data PeriodRow { period: Period, weighting: Text, fuel_price: Int, earnings: Usd, corrected: Usd? }
PeriodRow is fields.Fields

const columns: List<data_table.Column> = [
  column("period.first", "Period"),
  column("weighting", "Weights", cell_class: "wrap"),
  column("fuel_price", "Fuel"),
  column("earnings", "Earnings as closed"),
  column("corrected", "Since corrected to"),
]

view Periods() {
  live rows = desk.pool.closed.map(row_for)
  live table =
    data_table.table(@rows, row => "{row.period.first}", columns, default_sort: "-period.first")

  <Listing
    rows={@table}
    label="Closed periods"
    has_amounts={true}
    empty="No period has been closed yet."
  >
    view cell(row, field) {
      match field {
        "period.first" => <a class="row-link" href="/history/{row.period.first}">
          {show.period(row.period)}
        </a>
        "fuel_price" => "{show.fuel_price(row.fuel_price)}"
        "earnings" => "{show.cents(row.earnings)}"
        "corrected" => if row.corrected is some(earnings) { "{show.cents(earnings)}" }
        else => "{@table.cell_text(row, field)}"
      }
    }
  </Listing>
}

fn row_for(closed: ClosedPeriod) -> PeriodRow {
  PeriodRow {
    period: closed.period(),
    weighting: show.weighting(closed.statement),
    fuel_price: closed.statement.fuel_price,
    earnings: closed.statement.shares.earnings,
    corrected: closed.corrected_earnings(),
  }
}

view Year(year: Int) {
  live dues = dues_in_year(desk.pool.closed, year).values()

  <section class="panel year">
    <hgroup>
      <h2>"{year}"</h2>
      <p>"What each owner got from the statements that end in this year."</p>
    </hgroup>
    <OwnerTotals dues={@dues} label="Owners’ totals for {year}" total_label="Total"/>
  </section>
}
