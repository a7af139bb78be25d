import icons { Icon }
import locale
import ../desk
import ../frame { Frame }
import ../parts/basis { BasisNotice }
import ../parts/totals { Adjustments, OwnerTotals }
import ../parts/csv_button { CsvButton }
import ../parts/show
import ../rules/books { ClosingStatement }
import ../rules/closing { closing_statement }
import ../rules/dues { adjustments_in, dues_in }
import ../rules/units { Id }
import ./close_dialog { CloseDialog }
import ./ledger { Ledger }
import ./period_dialog { PeriodDialog }
import ./spell_dialog { SpellDialog }
import ./spells { Spells }

type OpenDialog = period | close(ClosingStatement) | new_spell(id: Id, ship: Id) | spell(Id)

view PayoutsScreen() at "/payouts" in Frame {
  var open: OpenDialog? = none
  live statement = closing_statement(desk.pool)

  fn add_spell(ship: Id) { @open = :new_spell(desk.new_id(), ship) }

  <title>"Payouts · Tanker Pool Points"</title>
  <header>
    <hgroup>
      <h1>"Payouts"</h1>
      <p>
        if desk.is_loss {
          "Each ship is billed by her days in service, and the bills add up to the cent."
        } else {
          "Each ship is paid by her points times her days in service, and the payouts add up to the cent."
        }
      </p>
    </hgroup>
    <div class="row">
      <CsvButton statement={@statement}/>
      <button on.click={@open = :close(@statement)}><Icon name={icons.lock}/>"Close period"</button>
      <button class="primary" on.click={@open = :period}>
        <Icon name={icons.pencil}/>"Enter earnings"
      </button>
    </div>
  </header>
  <section class="panel ledger">
    <Totals weighting={show.weighting(@statement)}/>
    <BasisNotice/>
    <Ledger on.add_spell={add_spell(value)} on.edit_spell={@open = :spell(value)}/>
  </section>
  <section class="panel dues">
    <h2>"Due to each owner"</h2>
    <OwnerTotals
      dues={dues_in([@statement]).values()}
      label="Due to each owner"
      total_label="Total due"
    />
  </section>
  <section class="panel adjustments">
    <hgroup>
      <h2>"Adjustments"</h2>
      <p>
        "These come from correcting a closed period. They’re due with this one, and close with it."
      </p>
    </hgroup>
    <Adjustments adjustments={adjustments_in(@statement)} empty="No adjustment is due."/>
  </section>
  <section class="panel spells">
    <header>
      <hgroup>
        <h2>"Out of service"</h2>
        <p>"A ship earns nothing for these days. A day that two spells share is taken off once."</p>
      </hgroup>
      if desk.pool.ships.keys().first() is some(ship) {
        <button on.click={add_spell(ship)}>
          <Icon name={icons.wrench}/>"Add days out of service"
        </button>
      }
    </header>
    <Spells on.edit={@open = :spell(value)}/>
  </section>
  match @open {
    none => {}
    some(:period) => <PeriodDialog on.close={@open = none}/>
    some(:close(shown)) => <CloseDialog shown={shown} on.close={@open = none}/>
    some(:new_spell(id, ship)) => <SpellDialog id={id} ship={ship} on.close={@open = none}/>
    some(:spell(id)) => <SpellDialog id={id} ship={none} on.close={@open = none}/>
  }
}

view Totals(weighting: Str) {
  live lines = desk.reckoning.lines
  live paid = @lines.sum(line => line.payout)

  <dl class="stats">
    <div>
      <dt>"Pool earnings"</dt>
      <dd>{show.cents(desk.pool.earnings)}</dd>
      <dd>{show.period(desk.pool.period)}</dd>
    </div>
    <div>
      <dt>
        if desk.is_loss { "Billed" } else { "Paid out" }
      </dt>
      <dd>{show.cents(@paid)}</dd>
      <dd class={if @paid == desk.pool.earnings { "success" } else { "danger" }}>
        "{show.cents(desk.pool.earnings - @paid)} left over"
      </dd>
    </div>
    <div>
      if desk.is_loss {
        <dt>"Days in service"</dt>
        <dd>{@lines.sum(line => line.days).with_commas()}</dd>
      } else {
        <dt>"Point-days"</dt>
        <dd>{locale.number(@lines.sum(line => line.point_days()), decimals: 2)}</dd>
      }
      <dd>"{weighting}, fuel at {show.fuel_price(desk.pool.fuel_price)}"</dd>
    </div>
  </dl>
}
