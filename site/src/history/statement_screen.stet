// One closed period's statement, as it was closed.
import fields
import icons { Icon }
import time { Date }
import extra/data_table { column }
import ../desk
import ../frame { Frame }
import ../parts/csv_button { CsvButton }
import ../parts/listing { Listing }
import ../parts/money { Money }
import ../parts/show
import ../parts/terms { Terms }
import ../parts/totals { Adjustments, OwnerTotals }
import ../rules/books { ClosedPeriod, Entry, Settlement }
import ../rules/dues { adjustments_in, dues_in }
import ./correction_dialog { CorrectionDialog }

view StatementScreen(first: Date) at "/history/{first}" in Frame {
  var correcting: ClosedPeriod? = none
  live found = desk.pool.closed.first_where(closed => closed.period().first == first)

  <title>"Statement · Tanker Pool Points"</title>
  if @found is some(closed) {
    <header>
      <hgroup>
        <h1>{show.period(closed.period())}</h1>
        <p>"This statement is as it was closed, and never changes."</p>
      </hgroup>
      <div class="row">
        <CsvButton statement={closed.statement}/>
        <button class="primary" on.click={@correcting = closed}>
          <Icon name={icons.pencil}/>"Correct earnings"
        </button>
      </div>
    </header>
    if closed.corrected_earnings() is some(earnings) {
      <p class="alert warning" role="status">
        <span>"The earnings have since been corrected to " <Money amount={earnings}/> "."</span>
      </p>
    }
    <Statement closed={closed}/>
  } else {
    <div class="empty">
      <h1>"No closed period starts on that day"</h1>
      <a href="/history">"Back to the history"</a>
    </div>
  }
  if @correcting is some(opened) {
    <CorrectionDialog opened={opened} on.close={@correcting = none}/>
  }
}

view Statement(closed: ClosedPeriod) {
  statement = closed.statement

  <section class="panel statement">
    <Terms statement={statement}/>
    <Shares shares={statement.shares}/>
  </section>
  <section class="panel adjustments">
    <h2>"Adjustments to earlier periods"</h2>
    <Adjustments adjustments={adjustments_in(statement)} empty="None closed with this period."/>
  </section>
  <section class="panel dues">
    <h2>"What each owner got"</h2>
    <OwnerTotals
      dues={dues_in([statement]).values()}
      label="What each owner got"
      total_label="Total"
    />
  </section>
}

data ShareRow { entry: Entry }
ShareRow is fields.Fields

const columns: List<data_table.Column> = [
  column("entry.name", "Ship", cell_class: "wrap"),
  column("entry.owner", "Owner", cell_class: "wrap"),
  column("entry.days", "Days"),
  column("entry.points", "Points"),
  column("entry.amount", "Payout"),
]

view Shares(shares: Settlement) {
  live rows = shares.entries.map(entry => ShareRow { entry })
  live table = data_table.table(@rows, row => "{row.entry.ship}", columns)

  if shares.earnings != 0 {
    match shares.basis() {
      :loss_by_days => <p class="muted">"This loss was billed by days in service alone."</p>
      :days_alone => <p class="muted">
        "No ship in service had any points, so days in service alone decided."
      </p>
      :points_and_days | :unpaid => {}
    }
  }
  <Listing rows={@table} label="Payouts" has_amounts={true} empty="The pool had no ships.">
    view cell(row, field) {
      match field {
        "entry.days" => "{row.entry.days} of {shares.period.days()}"
        "entry.amount" => "{show.cents(row.entry.amount)}"
        else => "{@table.cell_text(row, field)}"
      }
    }
  </Listing>
}
