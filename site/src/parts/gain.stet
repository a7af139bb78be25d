// What an owner gains or loses, and the saved weighting that it's measured from.
import ../desk
import ../rules/units { Id, Usd }
import ./show

pub view Gain(amount: Usd) {
  if amount == 0 {
    <span class="gain muted">"No change"</span>
  } else if amount > 0 {
    <span class="gain success">"+{show.cents(amount)}"</span>
  } else {
    <span class="gain danger">"−{show.cents(-amount)}"</span>
  }
}

// Stands in for the gains, which would all be zero whatever the weights.
pub view NoEarningsNotice() {
  <p class="alert" role="status">
    <span>
      "There are no earnings to share yet. " <a href="/payouts">"Enter them on Payouts"</a>
      " to see who gains."
    </span>
  </p>
}

pub view BenchmarkPicker() {
  fn choose(id: Id) { desk.change(pool => pool.benchmark_id = id) }

  benchmark = desk.benchmark else return

  <label class="inline-field">
    "Compared with"
    <select value={benchmark.id} on.change={choose(value)}>
      for id, weighting in desk.pool.weightings { <option value={id}>{weighting.name}</option> }
    </select>
  </label>
}
