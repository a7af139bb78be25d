import icons { Icon }
import widgets/tabs
import ../desk
import ../frame { Frame }
import ../parts/show
import ../rules/units { Id }
import ./overview { Overview }
import ./passage { Passage }
import ./voyage_dialog { VoyageDialog }
import ./worksheet { Worksheet }

view VoyagesScreen(edit voyage: Id? = none) at "/voyages" in Frame {
  var editing: Id? = none
  live position = desk.basket.find_where(item => item.route.voyage.id == @voyage)

  <title>"Voyages · Tanker Pool Points"</title>
  <header>
    <hgroup>
      <h1>"Model voyages"</h1>
      <p>"Each is a round trip, out laden and back empty, that every ship sails on paper."</p>
    </hgroup>
    <div class="row">
      if @voyage is some(id) and @position is not none {
        <button on.click={@editing = id}>
          <Icon name={icons.pencil}/>"Edit this voyage"
        </button>
      }
      <button
        class="primary"
        disabled={desk.pool.ports.is_empty()}
        on.click={@editing = desk.new_id()}
      >
        <Icon name={icons.plus}/>"Add a voyage"
      </button>
    </div>
  </header>
  <section class="panel">
    <VoyageTabs
      selected={if @position is none { none } else { @voyage }}
      on.select={@voyage = value}
    />
    <tabs.Panel id="voyages">
      if @position is some(at) and desk.basket.get(at) is some(item) {
        <div class="stack voyage-{show.voyage_colour(at)}">
          <Passage route={item.route}/>
          <Worksheet route={item.route}/>
        </div>
      } else if desk.pool.ports.is_empty() {
        <p class="empty">
          <span>
            "A voyage runs between two ports, so " <a href="/ports">"add those first"</a> "."
          </span>
        </p>
      } else if desk.basket.is_empty() {
        <p class="empty">"Add the voyages that are typical of the pool’s trade."</p>
      } else {
        <div class="stack"><Overview/></div>
      }
    </tabs.Panel>
  </section>
  if @editing is some(id) {
    <VoyageDialog id={id} on.save={@voyage = value} on.close={@editing = none}/>
  }
}

// The first tab, which has no id, is for all the voyages together.
view VoyageTabs(selected: Id?, on.select: Id?) {
  live ids = desk.pool.voyages.keys()
  live items: List<Id?> = [none] + @ids.map(id => some(id))

  <tabs.Tabs
    id="voyages"
    aria-label="Voyages"
    items={@items}
    selected={selected}
    on.select={on.select(value)}
  >
    view label(tab) {
      if tab is some(id) {
        <span class="swatch square voyage-{show.voyage_colour(@ids.find(id) else 0)}"></span>
        {desk.pool.voyages.get(id)?.name else ""}
      } else {
        "All voyages"
      }
    }
  </tabs.Tabs>
}
