// A voyage's two ports, and its terms on the water between them.
import ../desk
import ../parts/show
import ../rules/ships { Port }
import ../rules/voyages { Route }

pub view Passage(route: Route) {
  voyage = route.voyage

  <div class="passage">
    <Call role="Load at" port={route.from}/>
    <div class="sea">
      <span>
        "Up to {voyage.parcel.with_commas()} t at {show.cents(voyage.freight_rate)} a tonne"
      </span>
      <span class="track" aria-hidden="true"></span>
      <small>
        "{voyage.distance.with_commas()} miles each way, {voyage.port_days} days in port, fuel at {show.fuel_price(desk.pool.fuel_price)}"
      </small>
    </div>
    <Call role="Discharge at" port={route.to}/>
  </div>
}

view Call(role: Str, port: Port) {
  <div class="call">
    <small>{role}</small>
    <a href="/ports?port={port.id}">{port.name}</a>
    <small>{show.limits(port)}</small>
  </div>
}
