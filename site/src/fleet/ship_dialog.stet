import editing { Draft }
import text_search
import widgets/combobox { Combobox, MultiSelect, Option }
import widgets/dialog
import ../desk
import ../parts/forms { Field, FormButtons, NameField, NumberField }
import ../rules/merging { merge_bans, present_owner, save_ship }
import ../rules/ships { Particulars, Ship }
import ../rules/units { Id, Name }

const bans_label = "Ports that refuse her, whatever her size"

// The bans as they stood without the form's changes, and with them, when one was last picked.
data Picks { was: List<Id> = [], now: List<Id> = [] }

pub view ShipDialog(id: Id, sister_of: Ship?, on.close) {
  live saved = desk.pool.ships.get(id)

  // allow(unchecked-edit): Only what was changed here is saved, and the later save wins.
  var draft = Draft.of(@saved).preset((edit new) => {
    if sister_of is some(ship) {
      new.set(Ship { ..ship, name: "{ship.name.first_bytes(70)} II" })
    }

    new.id.set(id)
  })

  // A sister's form starts with an owner's name, which means whoever had it after these renames.
  live named_owner = sister_of?.owner
  var renames_seen = desk.pool.renames

  // A draft takes a list as one field, and once that's edited it stops following other tabs. So the
  // draft's bans are left alone, and what's picked here is laid over them.
  var picks = Picks {}
  var typed_ban = ""
  live unpicked_bans = @draft.particulars.banned_from.value() else []
  live bans = merge_bans(@picks.was, @picks.now, @unpicked_bans)
  live title = if @saved is none { "Add a ship" } else { "Edit ship" }

  fn save(ship: Ship) {
    (was, seen, ban) = (copy @saved, copy @renames_seen, copy @typed_ban)
    is_owner_left_alone = ship.owner == @named_owner
    now = Ship { ..ship, particulars: Particulars { ..ship.particulars, banned_from: @bans } }
    await forms.submit(pool => {
      owner = if is_owner_left_alone { present_owner(pool, now.owner, seen) } else { now.owner }
      save_ship(edit pool, was, Ship { ..now, owner }, ban)
    })

    await on.close()
  }

  // The list has the owners as they are now, and the name may have passed to another of them.
  fn pick_owner(owner: Text) {
    editing.enter(edit @draft.owner, owner)
    if owner == @named_owner { @renames_seen = desk.pool.renames }
  }

  fn remove() {
    ship = copy (@saved else return)
    if forms.remove(ship.name, pool => pool.remove_ship(ship.id)) { on.close() }
  }

  <dialog.AlertDialog aria-label={@title} on.close={on.close()}>
    <form edits={edit @draft} key={id} on.submit={await save(form)}>
      <h2>{@title}</h2>
      <div class="fields">
        <NameField value={edit @draft.name}/>
        <OwnerField owner={edit @draft.owner} on.pick={pick_owner(value)}/>
      </div>
      <ParticularsFields draft={edit @draft.particulars}/>
      <BansField
        banned_from={@bans}
        typed={edit @typed_ban}
        part={edit @draft.particulars.banned_from}
        on.change={@picks = Picks { was: @unpicked_bans, now: value }}
      />
      <FormButtons can_remove={@saved is not none} on.remove={remove()} on.cancel={on.close()}/>
    </form>
  </dialog.AlertDialog>
}

view OwnerField(edit owner: Draft<Name>, on.pick: Text) {
  <Field label="Owner">
    <Combobox
      form-part={edit @owner}
      text={@owner.text()}
      options={desk.owners.filter(known => text_search.contains(known, @owner.text()))}
      no_options=""
      on.input={editing.enter(edit @owner, value)}
      on.pick={on.pick(value)}
    >
      view row(known) { {known} }
    </Combobox>
  </Field>
}

view ParticularsFields(edit draft: Draft<Particulars>) {
  <div class="fields">
    <NumberField label="Cargo capacity" unit="tonnes" value={edit @draft.capacity}/>
    <NumberField label="Speed" unit="knots" value={edit @draft.speed}/>
    <NumberField label="Fuel at sea" unit="t a day" value={edit @draft.fuel_at_sea}/>
    <NumberField label="Fuel in port" unit="t a day" value={edit @draft.fuel_in_port}/>
    <NumberField label="Laden draught" unit="metres" value={edit @draft.draught}/>
    <NumberField label="Length" unit="metres" value={edit @draft.length}/>
  </div>
  <label>
    <input type="checkbox" checked={edit @draft.is_ice_class}/>
    "Ice class"
  </label>
}

// `part` only tells the form which field a refusal is about.
view BansField(
  banned_from: List<Id>,
  edit typed: Text,
  edit part: Draft<List<Id>>,
  on.change: List<Id>,
) {
  // These aren't shown, but count again if another tab undoes the removal.
  live by_removed_ports = banned_from.filter(id => not desk.pool.ports.has(id))

  // A message is put after the label, and so under the whole box. Without `for` and `aria-label`,
  // that label would belong to the first chosen port's button, and have her bans in its words.
  <div class="form-field bans">
    <label for="bans">
      {bans_label}
      <MultiSelect
        id="bans"
        aria-label={bans_label}
        form-part={edit @part}
        chosen={port_options(id => banned_from.has(id))}
        options={port_options(_ => true).filter(port => text_search.contains(port.label, @typed))}
        on.search={@typed = value}
        on.change={on.change(ports_among(value) + @by_removed_ports)}
      />
    </label>
  </div>
}

fn port_options(is_wanted: fn(Id) -> Bool) -> List<Option> {
  ports = desk.pool.ports.values().filter(port => is_wanted(port.id))
  ports.map(port => Option { value: "{port.id}", label: port.name })
}

fn ports_among(chosen: [Option]) -> List<Id> {
  desk.pool.ports.keys().filter(id => chosen.any(option => option.value == "{id}"))
}
