import ../desk
import ../frame { Frame }
import ../parts/fuel_price { FuelPriceControl }
import ../pool_file
import ../rules/example { example_pool }
import ../rules/units { Id }
import ./basket { Basket }
import ./first_steps { FirstSteps }
import ./owners { Owners }
import ./race { Race }
import ./saved { SavedWeightings }

live example_ships = example_pool().ships

view PointsScreen() at "/" in Frame {
  <title>"Tanker Pool Points"</title>
  <header>
    <hgroup>
      <h1>"What is each ship worth to the pool?"</h1>
      <p>
        "Every ship sails the same voyages on paper, and her daily profit becomes her points."
        if not desk.is_loss { " Move a slider to see who gains." }
      </p>
    </hgroup>
  </header>
  if desk.pool.ships.is_empty() or desk.basket.is_empty() { <FirstSteps/> } else { <Desk/> }
}

view Desk() {
  var pointed_at: Id? = none

  <div class="desk">
    <section class="panel controls">
      <h2>"Basket of voyages"</h2>
      <SavedWeightings/>
      <Basket on.point={@pointed_at = value}/>
      <hr/>
      <FuelPriceControl/>
      if desk.pool.ships == @example_ships {
        <small class="muted">
          "These ships are made up. " <a href="/fleet">"Change them"</a> ", or "
          <button class="link" on.click={pool_file.open()}>"start your own pool"</button> "."
        </small>
      }
    </section>
    <section class="panel" aria-label="Points"><Race picked_out={@pointed_at}/></section>
    <section class="panel owners"><Owners/></section>
  </div>
}
