// A new sister's form starts as a copy of another ship. Another tab may rename that ship's owner
// before the form is saved, so this decides who gets her.
import ./merging { FormRefusal }
import ./names { is_same_name }
import ./pool { Pool }
import ./renaming { Rename }
import ./ships { Ship }
import ./units { Name }

// A long name is cut, to leave room for the numeral.
pub fn suggested_sister(ship: Ship) -> Ship {
  Ship { ..ship, name: "{ship.name.first_bytes(70)} II" }
}

// The owner that her form started with. A name can pass to someone else, so it means whoever had it
// after the renames that the form had seen.
pub type NamedOwner { name: Name, renames_seen: List<Rename> }

pub fn NamedOwner.new(pool: Pool, name: Name) -> NamedOwner {
  NamedOwner { name, renames_seen: pool.renames }
}

// The form's list has the owners as they are now, so picking the name means whoever has it now.
pub fn NamedOwner.after_pick(self, pool: Pool, picked: Str) -> NamedOwner {
  if picked == @name { NamedOwner(pool, @name) } else { self }
}

// Returns who gets her, given what's in the owner's field. Any other name is taken as it stands.
pub fn NamedOwner.owner_to_save(self, pool: Pool, entered: Name) -> Name {
  if entered == @name { @present_name(pool) } else { entered }
}

// Any renames that were seen but that the pool no longer has were undone, and so are followed
// backward.
fn NamedOwner.present_name(self, pool: Pool) -> Name {
  seen = @renames_seen
  var shared = 0
  while shared < seen.size and pool.renames.get(shared) == seen[shared] { shared += 1 }
  undone = seen[shared..].reversed().map(rename => Rename { from: rename.to, to: rename.from })

  var owner = @name
  for rename in undone + pool.renames[shared..] {
    // The name has passed to someone else, and this owner has no other.
    if rename.clashes_with(owner) { fail FormRefusal.owner_unknown }
    owner = rename.applied_to(owner)
  }

  // Renames also go when the whole pool is replaced, and then they say nothing of its owners.
  has_ship = pool.ships.any((_, ship) => is_same_name(ship.owner, owner))
  if not (undone.is_empty() or has_ship) { fail FormRefusal.owner_unknown }
  owner
}
