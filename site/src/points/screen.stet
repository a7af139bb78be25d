import ../frame { Frame }
import ../parts/fuel_price { FuelPriceControl }
import ./basket { Basket }
import ./owners { Owners }
import ./race { Race }
import ./saved { SavedWeightings }

view PointsScreen() at "/" in Frame {
  <title>"Tanker Pool Points"</title>
  <header>
    <hgroup>
      <h1>"What is each ship worth to the pool?"</h1>
      <p>
        "Every ship sails the same voyages on paper, and her daily profit becomes her points. Move a slider to see who gains."
      </p>
    </hgroup>
  </header>
  <div class="desk">
    <section class="panel controls">
      <h2>"Basket of voyages"</h2>
      <SavedWeightings/>
      <Basket/>
      <hr/>
      <FuelPriceControl/>
    </section>
    <section class="panel" aria-label="Points"><Race/></section>
    <section class="panel owners"><Owners/></section>
  </div>
}
