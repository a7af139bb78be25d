// An owner's change of name. Pool.rename_owner makes one, as owners.stet specifies.
import ./names { is_same_name }
import ./ships { Ship }
import ./units { Id, Name }

pub data Rename { from: Name, to: Name }

// Returns what an owner is called afterwards.
pub fn Rename.applied_to(self, owner: Name) -> Name {
  claim if is_same_name(owner, @from) { result == @to } else { result == owner }

  if is_same_name(owner, @from) { @to } else { owner }
}

pub fn Rename.clashes_with(self, owner: Name) -> Bool {
  is_same_name(owner, @to) and not is_same_name(owner, @from)
}

pub fn Rename.fleet_after(self, ships: Map<Id, Ship>) -> Map<Id, Ship> {
  claim result.keys() == ships.keys()
  claim every id, ship in ships {
    identical(result.get(id), some(Ship { ..ship, owner: @applied_to(ship.owner) }))
  }

  var fleet = copy ships
  for _, edit ship in fleet { ship.owner = @applied_to(ship.owner) }
  fleet
}
