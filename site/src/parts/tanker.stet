// A tanker seen from the side, heading right. Her length and draught are to scale with other
// ships', and the more fuel she burns, the more she smokes.
import ../rules/ships { Ship }
import ./show

// Heights are stretched, or a ship would be a sliver.
const stretch = 1.5
const sky = 52.0
const tonnes_a_puff = 12

// Draws into an <svg>, in metres, with her stern at x = 0 and her waterline at y = 0.
view Hull(ship: Ship) {
  length = F64(ship.particulars.length)
  keel = F64(ship.particulars.draught.units) / 10.0 * stretch

  <g class="owner-{show.owner_colour(ship.owner)}">
    for puff in 0..min(5, 1 + ship.particulars.fuel_at_sea.units / 10 / tonnes_a_puff) {
      <circle class="smoke" cx={10 - puff * 11} cy={-36 - puff * 2} r={3 + puff * 2}/>
    }
    <path class="paint" d="M9 -12 V-31 H17 V-12 Z"/>
    <path class="house" d="M19 -10 V-27 H17 V-33 H40 V-27 H38 V-10 Z"/>
    <path class="windows" d="M20 -30 H38 M23 -23 H35 M23 -17 H35"/>
    <path
      class="rigging"
      d="M44 -14 H{length - 26.0} M{length * 0.55} -10 V-23 l12 3 M{length - 12.0} -12 V-27"
    />
    <path class="paint" d="M0 -11 H{length - 24.0} l3 -3 H{length} L{length - 7.0} 0 H2 Z"/>
    <path
      class="paint submerged"
      d="M2 0 H{length - 7.0} Q{length + 3.0} {keel} {length - 12.0} {keel} H24 Q8 {keel} 2 0 Z"
    />
  </g>
}

// Her size on the screen is set by the CSS variable --metre.
pub view Tanker(ship: Ship) {
  <svg
    class="tanker"
    aria-hidden="true"
    viewBox="0 {-sky} {ship.particulars.length} {sky}"
    style.--length={ship.particulars.length}
  >
    <Hull ship={ship}/>
  </svg>
}
