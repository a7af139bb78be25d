// When an owner may be renamed, and what that does to the owners on record, who are those in the
// fleet and those in the closed statements. Pool.rename_owner is proved to do just this.
import ./books { ClosedPeriod }
import ./names { is_same_name }
import ./renaming { Rename }
import ./ships { Ship }
import ./units { Id, Name }

// Some ship's owner is now called this, or some owner in a closed statement is.
pub spec fn is_on_record(ships: Map<Id, Ship>, history: [ClosedPeriod], owner: Name) -> Bool {
  ships.any((_, ship) => ship.owner == owner) or any closed in history {
    any then in closed.statement.owners() { closed.owner_now(then) == owner }
  }
}

pub spec fn can_rename(ships: Map<Id, Ship>, history: [ClosedPeriod], rename: Rename) -> Bool {
  (any _, ship in ships { is_same_name(ship.owner, rename.from) }) and every owner: Name {
    if is_on_record(ships, history, owner) and is_same_name(owner, rename.to) {
      is_same_name(owner, rename.from)
    }
  }
}

// Each ship's owner is now called what the rename gives, and nothing else about her has changed.
pub spec fn is_fleet_renamed(before: Map<Id, Ship>, after: Map<Id, Ship>, rename: Rename) -> Bool {
  after.keys() == before.keys() and every id, ship in before {
    after.get(id) == Ship { ..ship, owner: rename.applied_to(ship.owner) }
  }
}

// So is each closed period's, and its statement and its figures are untouched.
pub spec fn is_history_renamed(
  before: [ClosedPeriod],
  after: [ClosedPeriod],
  rename: Rename,
) -> Bool {
  after.size == before.size and every i, closed in before {
    identical(after[i], ClosedPeriod { ..closed, renamed: after[i].renamed })
      and every then in closed.statement.owners() {
        after[i].owner_now(then) == rename.applied_to(closed.owner_now(then))
      }
  }
}
