// Ships, ports, and which ship may enter which port.
import ./units { Draught, Id, Knots, Length, Name, Tonnes, TonnesADay }

// All that a ship is rated on. Its name and its owner are kept out, so they can't sway its points.
pub data Particulars {
  capacity: Tonnes,
  speed: Knots,
  fuel_at_sea: TonnesADay,
  fuel_in_port: TonnesADay,
  draught: Draught,
  length: Length,
  is_ice_class: Bool = false,
  // The ports that turn this ship away whatever its size, as after a failed inspection.
  banned_from: List<Id> = [],
}

pub data Ship { key id: Id, name: Name, owner: Name, particulars: Particulars }

pub data Port {
  key id: Id,
  name: Name,
  max_draught: Draught,
  max_length: Length,
  has_ice: Bool = false,
}

pub table Barrier | label: Str {
  too_deep        | "Too deep"
  too_long        | "Too long"
  no_ice_class    | "No ice class"
  banned          | "Refused"
}

// The rule for entering a port, as the claims use it.
pub spec fn may_enter(ship: Particulars, port: Port) -> Bool {
  fits = ship.draught <= port.max_draught and ship.length <= port.max_length
  fits and (ship.is_ice_class or not port.has_ice) and not ship.banned_from.has(port.id)
}

// Returns the first thing that keeps a ship out of this port.
pub fn Port.barrier(self, ship: Particulars) -> Barrier? {
  claim (result is none) == may_enter(ship, self)

  if ship.draught > @max_draught { return :too_deep }
  if ship.length > @max_length { return :too_long }
  if @has_ice and not ship.is_ice_class { return :no_ice_class }
  if ship.banned_from.has(@id) { return :banned }
  none
}
