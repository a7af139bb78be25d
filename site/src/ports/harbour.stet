// Each ship seen from ahead in one port's water, to show who has enough of it under her keel.
import ../desk
import ../parts/show
import ../rules/ships { Port, Ship }
import ../rules/units { Tenths }

// A tanker is about six times as long as she's wide.
const length_per_beam = 5.5

// The drawings are in metres, with depths stretched so that a metre can be seen.
const stretch = 1.7
const sky = 34.0

pub view Harbour(port: Port) {
  live ships = desk.pool.ships.values()
  live deepest =
    max(port.max_draught.units, @ships.map(ship => ship.particulars.draught.units).max() else 0)
  live longest = @ships.map(ship => Int(ship.particulars.length)).max() else 0

  <ul aria-label="Ships at {port.name}">
    for ship in @ships {
      barrier = port.barrier(ship.particulars)
      <li class="owner-{show.owner_colour(ship.owner)}" class.barred={barrier is not none}>
        <Berth
          ship={ship}
          port={port}
          width={max(60.0, F64(@longest) / length_per_beam + 16.0)}
          depth={depth_of(Tenths.units(@deepest)) + 7.0}
        />
        <strong>{ship.name}</strong>
        <small class={if barrier is none { "muted" } else { "danger" }}>
          {verdict(ship, port)}
        </small>
      </li>
    }
  </ul>
}

fn depth_of(metres: Tenths) -> F64 { F64(metres.units) / 10.0 * stretch }

fn verdict(ship: Ship, port: Port) -> Text {
  spare = port.max_draught - ship.particulars.draught
  match port.barrier(ship.particulars) {
    none => "{spare} m to spare"
    some(:too_deep) => "{-spare} m too deep"
    some(:too_long) => "{ship.particulars.length - port.max_length} m too long"
    some(barrier) => barrier.label
  }
}

view Berth(ship: Ship, port: Port, width: F64, depth: F64) {
  (left, bed) = (-width / 2.0, depth_of(port.max_draught))

  <svg viewBox="{left} {-sky} {width} {sky + depth}" aria-hidden="true">
    <rect class="water" x={left} y="0" width={width} height={bed}/>
    <rect class="bed" x={left} y={bed} width={width} height={depth - bed}/>
    if port.has_ice { <path class="ice" d="M{left} 0 h{width}"/> }
    <Bow ship={ship}/>
  </svg>
}

view Bow(ship: Ship) {
  side = F64(ship.particulars.length) / length_per_beam / 2.0
  (house, keel) = (side * 0.55, depth_of(ship.particulars.draught))

  <g class="ship">
    <path class="mast" d="M0 -23 V-31 M-3 -28 H3"/>
    <path
      class="house"
      d="M{-house} -8 V-19 H{-side} V-21 H{-house} V-24 H{house} V-21 H{side} V-19 H{house} V-8 Z"
    />
    <path class="windows" d="M{1.0 - house} -21.3 H{house - 1.0}"/>
    <path class="topsides" d="M{-side - 2.0} -8 L0 -13 L{side + 2.0} -8 L{side} 0 H{-side} Z"/>
    <path class="stem" d="M0 -13 V0 M{-house} -7 v2.5 M{house} -7 v2.5"/>
    <path
      class="bottom"
      d="M{-side} 0 Q{-side + 1.0} {keel} {-side * 0.35} {keel} H{side * 0.35} Q{side - 1.0} {keel} {side} 0 Z"
    />
    <ellipse class="bulb" cx="0" cy={keel * 0.6} rx="2.6" ry={keel * 0.24}/>
  </g>
}
