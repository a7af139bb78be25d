// The fleet in order of points. Each ship's wake is as long as her points, and is coloured by the
// voyages that earned them.
import ../desk
import ../parts/show
import ../parts/tanker { Tanker }
import ../rules/rating { prospects }
import ../rules/reckoning { Line }
import ../rules/units { Id }

// The scale stays put until a ship passes this, so that the others don't seem to move.
const usual_top_points = 160.0

// While a voyage is `picked_out`, the other voyages' parts of the wakes fade.
pub view Race(picked_out: Id?) {
  live lines = desk.reckoning.lines
  live order = @lines.sorted_by(line => -line.points.units).map(line => line.ship.id)
  live top_points =
    max(usual_top_points, F64(@lines.map(line => line.points.units).max() else 0) / 100.0)
  live longest = @lines.map(line => Int(line.ship.particulars.length)).max() else 1

  <div
    class="race"
    style.--lanes={@lines.size}
    style.--top={@top_points}
    style.--longest={@longest}
  >
    <div class="average" aria-hidden="true"><span>"Fleet average, 100"</span></div>
    // The lanes keep their order in the page and are placed by CSS, so that they can slide.
    <ul aria-label="Points">
      for line in @lines key line.ship.id {
        <Lane
          line={line}
          picked_out={picked_out}
          place={@order.find(line.ship.id) else 0}
          rank={1 + @lines.count(other => other.points > line.points)}
        />
      }
    </ul>
  </div>
}

// Ships with the same points have the same `rank`, but each has its own `place`.
view Lane(line: Line, place: Int, rank: Int, picked_out: Id?) {
  <li class="lane" style.--place={place} style.--points={F64(line.points.units) / 100.0}>
    <span class="rank">{rank}</span>
    <div class="who">
      <strong>{line.ship.name}</strong>
      <small>{line.ship.owner}</small>
    </div>
    <div class="water">
      <Wake line={line} picked_out={picked_out}/>
      <Tanker ship={line.ship}/>
    </div>
    <div class="score">
      <strong>"{line.points}"</strong>
      <small>"{show.dollars(line.rating)} a day"</small>
    </div>
  </li>
}

view Wake(line: Line, picked_out: Id?) {
  live parts = prospects(line.ship.particulars, desk.basket).parts(desk.pool.fuel_price)

  <div class="wake" aria-hidden="true">
    for i, item in desk.basket key item.route.voyage.id {
      part = @parts.get(i) else continue
      <span
        class="voyage-{show.voyage_colour(i)}"
        class.faded={picked_out is some(id) and id != item.route.voyage.id}
        style.flex-grow={show.to_float(part).round()}
        data-tip="{item.route.voyage.name} adds {show.dollars(part)} a day"
      ></span>
    }
  </div>
}
