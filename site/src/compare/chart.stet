// Every ship's points against the price of fuel, with two ships picked out. The lines are in an SVG
// that stretches, and the words are HTML over it, so that they stay readable at any size.
import ../desk
import ../parts/show
import ../rules/duel { Pass, points_at }
import ../rules/rating { Points }
import ../rules/ships { Ship }
import ../rules/units { FuelPrice, max_fuel_price, min_fuel_price }

const price_step = 20
const sampled_prices = prices_from(min_fuel_price, price_step)
const labelled_prices = prices_from(400, 400)

// In hundredths of the plot.
const label_height = 10.0
const label_width = 14.0
const label_width_on_a_phone = 36.0

fn prices_from(first: Int, step: Int) -> List<FuelPrice> {
  var prices = List<FuelPrice>()
  for price in first..=max_fuel_price by step { prices.push(price) }
  prices
}

// Places are in hundredths of the plot, from its top left corner.
fn across(price: Int) -> F64 {
  F64(price - min_fuel_price) * 100.0 / F64(max_fuel_price - min_fuel_price)
}

fn down(points: Points, top: Int) -> F64 { 100.0 - F64(points.units) / F64(top) }

// `chaser` and `leader` are positions in the fleet.
pub view Chart(chaser: Size, leader: Size, passes: List<Pass>) {
  var pointed_at: FuelPrice? = none
  live ships = desk.pool.ships.values()
  live samples = points_at(@ships, desk.basket, sampled_prices)
  live highest = @samples.map(fleet => max(fleet[chaser].units, fleet[leader].units)).max() else 0
  live grid_step = 50 * max(1, @highest.ceil_div(6 * 5000))
  live top = (@highest / 100 / @grid_step + 1) * @grid_step
  live price = @pointed_at else desk.pool.fuel_price
  live reading = points_at(@ships, desk.basket, [@price])[0]
  live marks = passes.map(pass => {
    (across(pass.price), down(points_at(@ships, desk.basket, [pass.price])[0][chaser], @top))
  })

  <figure>
    <figcaption>
      <span class="muted">"Points at {show.fuel_price(@price)} a tonne"</span>
      <Key ship={@ships[chaser]} points={@reading[chaser]} is_dashed={false}/>
      <Key ship={@ships[leader]} points={@reading[leader]} is_dashed={true}/>
    </figcaption>
    <div
      class="plot"
      on.pointermove={@pointed_at = price_under(event.x / event.width)}
      on.pointerleave={@pointed_at = none}
    >
      <Axes top={@top} step={@grid_step}/>
      <svg
        viewBox="0 0 100 100"
        preserveAspectRatio="none"
        role="img"
        aria-label="Points against the price of fuel"
      >
        for i, ship in @ships {
          <polyline
            class="owner-{show.owner_colour(ship.owner)}"
            class.chaser={i == chaser}
            class.leader={i == leader}
            points={curve(@samples, i, @top)}
          />
        }
      </svg>
      <div class="cursor" style.left="{across(@price)}%">
        if @pointed_at is none { <span>"Today"</span> }
      </div>
      for i, (x, y) in @marks key passes[i].price {
        // A label that would cover an earlier one is left out, as the words above have every price.
        room =
          x - (@marks[..i].last_where(mark => (mark.1 - y).abs() < label_height)?.0 else -100.0)
        <div class="pass" style.left="{x}%" style.top="{y}%">
          if room > label_width {
            <span class.wide-only={room < label_width_on_a_phone} style.translate="{-x}%">
              {show.fuel_price(passes[i].price)}
            </span>
          }
        </div>
      }
    </div>
  </figure>
}

// Returns the price, to the nearest $10, at a fraction of the way across the plot.
fn price_under(fraction: F64) -> FuelPrice? {
  tens = (fraction * F64(max_fuel_price - min_fuel_price) / 10.0).round()
  FuelPrice.of(min_fuel_price + 10 * (try tens.to_int()))
}

fn curve(samples: [List<Points>], ship: Size, top: Int) -> Text {
  corners = List.filled_by(samples.size, i => {
    "{across(sampled_prices[i]).to_fixed(2)},{down(samples[i][ship], top).to_fixed(2)}"
  })

  corners.join(" ")
}

view Key(ship: Ship, points: Points, is_dashed: Bool) {
  <span class="key owner-{show.owner_colour(ship.owner)}" class.dashed={is_dashed}>
    "{ship.name} " <strong>"{points}"</strong>
  </span>
}

view Axes(top: Int, step: Int) {
  for points in 0..=top by step {
    <div class="level" aria-hidden="true" style.bottom="{F64(points) * 100.0 / F64(top)}%">
      <span>{points}</span>
    </div>
  }
  for i, price in labelled_prices key price {
    <span
      class="tick"
      class.wide-only={i % 2 == 1}
      aria-hidden="true"
      style.left="{across(price)}%"
    >
      {show.fuel_price(price)}
    </span>
  }
}
