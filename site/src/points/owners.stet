import ../desk
import ../parts/basis { BasisNotice, DaysAloneNotice }
import ../parts/gain { BenchmarkPicker, Gain, NoEarningsNotice }
import ../parts/money { Money }
import ../parts/show

// What each owner is paid with the weights in use.
pub view Owners() {
  live payouts = desk.reckoning.by_owner()
  live gains = desk.reckoning.gains_over(desk.benchmark_reckoning)
  live longest = @payouts.values().map(paid => show.cents(paid).char_count()).max() else 0

  <header>
    <h2>"Each owner’s share of " <Money amount={desk.pool.earnings}/></h2>
    <BenchmarkPicker/>
  </header>
  <BasisNotice/>
  if not desk.has_money_to_share {
    <NoEarningsNotice/>
  } else if desk.benchmark is some(benchmark) and desk.benchmark_reckoning.basis is :days_alone {
    <DaysAloneNotice names={[benchmark.name]}/>
  }
  <dl style.--longest={@longest}>
    for owner, paid in @payouts {
      <div class="owner-{show.owner_colour(owner)}">
        <dt>{owner}</dt>
        <dd class="paid">{show.cents(paid)}</dd>
        if desk.has_money_to_share and desk.benchmark is not none {
          <dd><Gain amount={@gains.get(owner) else 0}/></dd>
        }
      </div>
    }
  </dl>
}
