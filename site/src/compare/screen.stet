import ../desk
import ../frame { Frame }
import ../rules/duel { closest_chase }
import ../rules/ships { Ship }
import ../rules/units { Id }
import ./duel_panel { DuelPanel }
import ./weightings { Weightings }

view CompareScreen() at "/compare" in Frame {
  // The suggestion is made once, so that the pair doesn't change as the price slides.
  var chosen = closest_chase(desk.reckoning.lines).map(((small, large)) => (small.id, large.id))
  live pair = ships_for(@chosen) else closest_chase(desk.reckoning.lines)

  <title>"Compare · Tanker Pool Points"</title>
  <header>
    <hgroup>
      <h1>"When does thrift beat size?"</h1>
      <p>
        "Cheap fuel favours the ship that carries most, and dear fuel the one that burns least."
      </p>
    </hgroup>
  </header>
  if @pair is some((chaser, leader)) {
    <DuelPanel chaser={chaser} leader={leader} on.choose={@chosen = value}/>
  } else {
    <p class="empty">
      <span>
        "It takes two ships to compare, so " <a href="/fleet">"add some to the fleet"</a> "."
      </span>
    </p>
  }
  <Weightings pair={@pair}/>
}

// It's none if either has left the pool.
fn ships_for(ids: (Id, Id)?) -> (Ship, Ship)? {
  (chaser, leader) = try ids
  (try desk.pool.ships.get(chaser), try desk.pool.ships.get(leader))
}
