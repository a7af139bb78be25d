// An owner's change of name. Pool.rename_owner makes one.
import ./pool { is_same_name }
import ./units { Name }

pub data Rename { from: Name, to: Name }

// Returns what an owner is called afterwards.
pub fn Rename.applied_to(self, owner: Name) -> Name {
  if is_same_name(owner, @from) { @to } else { owner }
}
