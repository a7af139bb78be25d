import ../desk
import ../parts/fuel_price { FuelPriceControl }
import ../parts/show
import ../parts/tanker { Tanker }
import ../rules/duel { Duel, duel }
import ../rules/ships { Ship }
import ../rules/units { Id }
import ./chart { Chart }

pub view DuelPanel(chaser: Ship, leader: Ship, on.choose: (Id, Id)) {
  live outcome = duel(chaser.particulars, leader.particulars, desk.basket)
  live ids = desk.pool.ships.keys()

  // Choosing the ship that's on the other side swaps the two.
  fn choose_chaser(id: Id) {
    on.choose((id, if id == leader.id { chaser.id } else { leader.id }))
  }

  fn choose_leader(id: Id) {
    on.choose((if id == chaser.id { leader.id } else { chaser.id }, id))
  }

  <div class="duel">
    <section class="panel" aria-label="Ships to compare">
      <ShipPicker label="Thrifty ship" ship={chaser} on.choose={choose_chaser(value)}/>
      <ShipPicker label="Thirsty ship" ship={leader} on.choose={choose_leader(value)}/>
      <hr/>
      <FuelPriceControl/>
    </section>
    <section class="panel">
      <hgroup class="verdict" aria-live="polite">
        <h2>{headline(@outcome, chaser.name, leader.name)}</h2>
        <p>{details(@outcome, chaser.name, leader.name)}</p>
      </hgroup>
      if @ids.find(chaser.id) is some(first) and @ids.find(leader.id) is some(second) {
        <Chart chaser={first} leader={second} passes={@outcome.passes}/>
      }
    </section>
  </div>
}

fn headline(outcome: Duel, chaser: Str, leader: Str) -> Text {
  if outcome.passes.first() is some(pass) {
    (winner, loser) = if pass.by is :chaser { (chaser, leader) } else { (leader, chaser) }
    return "{winner} overtakes {loser} when fuel reaches {show.fuel_price(pass.price)} a tonne"
  }

  match outcome.first_ahead {
    some(:chaser) => "{chaser} starts ahead of {leader}, and is never overtaken"
    some(:leader) => "{chaser} never overtakes {leader}"
    none => "{chaser} and {leader} are level at every price"
  }
}

fn details(outcome: Duel, chaser: Str, leader: Str) -> Text {
  first = outcome.passes.first()
    else return "That’s with the weights in use, and fuel from $100 to $2,000."
  later = outcome.passes[1..].map(pass => {
    " {if pass.by is :chaser { chaser } else { leader }} goes ahead at {show.fuel_price(pass.price)}."
  })

  "That’s {against_today(first.price)}, with the weights in use.{later.join("")}"
}

fn against_today(price: Int) -> Text {
  gap = price - desk.pool.fuel_price
  if gap == 0 { return "today’s price" }
  "{show.fuel_price(gap.abs())} {if gap > 0 { "above" } else { "below" }} today’s price"
}

view ShipPicker(label: Str, ship: Ship, on.choose: Id) {
  <div class="picker">
    <label>
      {label}
      <select value={ship.id} on.change={on.choose(value)}>
        for id, choice in desk.pool.ships { <option value={id}>{choice.name}</option> }
      </select>
    </label>
    <div class="profile">
      <small class="muted">
        "{ship.particulars.capacity.with_commas()} t of cargo" <br/>
        "{ship.particulars.fuel_at_sea} t of fuel a day"
      </small>
      <Tanker ship={ship}/>
    </div>
  </div>
}
