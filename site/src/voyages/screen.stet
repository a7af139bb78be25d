import widgets/tabs
import ../desk
import ../frame { Frame }
import ../parts/show
import ../rules/units { Id }
import ./overview { Overview }
import ./passage { Passage }
import ./worksheet { Worksheet }

view VoyagesScreen(edit voyage: Id? = none) at "/voyages" in Frame {
  live position = desk.basket.find_where(item => item.route.voyage.id == @voyage)

  <title>"Voyages · Tanker Pool Points"</title>
  <header>
    <hgroup>
      <h1>"Model voyages"</h1>
      <p>"Each is a round trip, out laden and back empty, that every ship sails on paper."</p>
    </hgroup>
  </header>
  <section class="panel">
    <VoyageTabs
      selected={if @position is none { none } else { @voyage }}
      on.select={@voyage = value}
    />
    <tabs.Panel id="voyages">
      if @position is some(at) and desk.basket.get(at) is some(item) {
        <div class="stack voyage-{show.voyage_colour(at)}">
          <Passage route={item.route}/>
          <Worksheet route={item.route}/>
        </div>
      } else {
        <div class="stack"><Overview/></div>
      }
    </tabs.Panel>
  </section>
}

// The first tab, which has no id, is for all the voyages together.
view VoyageTabs(selected: Id?, on.select: Id?) {
  live ids = desk.pool.voyages.keys()
  live items: List<Id?> = [none] + @ids.map(id => some(id))

  <tabs.Tabs
    id="voyages"
    aria-label="Voyages"
    items={@items}
    selected={selected}
    on.select={on.select(value)}
  >
    view label(tab) {
      if tab is some(id) {
        <span class="swatch square voyage-{show.voyage_colour(@ids.find(id) else 0)}"></span>
        {desk.pool.voyages.get(id)?.name else ""}
      } else {
        "All voyages"
      }
    }
  </tabs.Tabs>
}
