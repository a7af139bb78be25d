// Saves a ship's form, which beside its fields has her bans and, for a new sister, her owner.
import ./merging { FormRefusal, merge_bans, merge_ship, to_save }
import ./names { is_same_name, name_key }
import ./pool { Pool }
import ./ships { Ship }
import ./sisters { NamedOwner }
import ./units { Id }

// What has been done to her bans. It's kept as a change and not as a list, so that it can be laid
// over whatever another tab has saved.
pub data BanEdits {
  // Her bans without the form's changes, and with them, when one was last picked or lifted.
  was: List<Id> = [],
  now: List<Id> = [],
  // The text that's left in the field, which counts as one more ban when the form is saved.
  typed: Text = "",
}

// It leaves out the typed text.
pub fn BanEdits.laid_over(self, bans: [Id]) -> List<Id> { merge_bans(@was, @now, bans) }

// `fields` has her bans without the form's changes. `named_owner` is none unless she's a new
// sister.
pub data ShipForm { fields: Ship, bans: BanEdits, named_owner: NamedOwner? }

// `was` is the ship that the form was editing, or none if it's adding one.
pub fn save_ship(edit pool: Pool, was: Ship?, form: ShipForm) {
  claim if fails { identical(pool, old pool) }
  claim if succeeds and name_key(form.bans.typed) != "" {
    pool.ships.get(form.fields.id) is some(saved) and any id, port in pool.ports {
      is_same_name(port.name, form.bans.typed) and saved.particulars.banned_from.has(id)
    }
  }

  var now = copy form.fields
  now.particulars.banned_from = form.bans.laid_over(now.particulars.banned_from)
  if form.named_owner is some(named) { now.owner = named.owner_to_save(pool, now.owner) }

  var ship = to_save(was, now, pool.ships.get(now.id), merge_ship)
  if name_key(form.bans.typed) != "" {
    port = pool.ports.values().first_where(port => is_same_name(port.name, form.bans.typed))
      else fail FormRefusal.no_port_to_ban
    bans = ship.particulars.banned_from
    if not bans.has(port.id) { ship.particulars.banned_from = (bans + [port.id]).sorted() }
  }

  pool.put_ship(ship)
}
