import ../rules/books { ClosingStatement }
import ./show

// The dates, earnings, weights and fuel price that a statement was worked out with.
pub view Terms(statement: ClosingStatement) {
  <dl class="terms">
    <dt>"Period"</dt>
    <dd>{show.period(statement.shares.period)}</dd>
    <dt>"Earnings"</dt>
    <dd>{show.cents(statement.shares.earnings)}</dd>
    <dt>"Weights"</dt>
    <dd>
      {show.weighting(statement)}
      <small class="muted">
        {statement.weights.map(one => "{one.voyage} {one.weight}").join(", ")}
      </small>
    </dd>
    <dt>"Fuel"</dt>
    <dd>"{show.fuel_price(statement.fuel_price)} a tonne"</dd>
  </dl>
}
