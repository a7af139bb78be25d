import editing { Draft }
import text_search
import widgets/combobox { Combobox }
import widgets/dialog
import ../desk
import ../parts/forms { Field, FormButtons, NameField, NumberField }
import ../rules/ship_form { BanEdits, ShipForm, save_ship }
import ../rules/ships { Particulars, Ship }
import ../rules/sisters { NamedOwner, suggested_sister }
import ../rules/units { Id, Name }
import ./bans_field { BansField }

pub view ShipDialog(id: Id, sister_of: Ship?, on.close) {
  live saved = desk.pool.ships.get(id)

  // allow(unchecked-edit): Only what was changed here is saved, and the later save wins.
  var draft = Draft.of(@saved).preset((edit new) => {
    if sister_of is some(ship) { new.set(suggested_sister(ship)) }
    new.id.set(id)
  })

  var bans = BanEdits {}
  var named_owner = sister_of.map(ship => NamedOwner(desk.pool, ship.owner))
  live title = if @saved is none { "Add a ship" } else { "Edit ship" }

  fn save(fields: Ship) {
    (was, entered) = (copy @saved, ShipForm { fields, bans: @bans, named_owner: @named_owner })
    await forms.submit(pool => save_ship(edit pool, was, entered))
    await on.close()
  }

  fn pick_owner(owner: Text) {
    editing.enter(edit @draft.owner, owner)
    @named_owner = @named_owner.map(named => named.after_pick(desk.pool, owner))
  }

  fn remove() {
    ship = copy (@saved else return)
    if forms.remove(ship.name, pool => pool.remove_ship(ship.id)) { on.close() }
  }

  <dialog.AlertDialog aria-label={@title} on.close={on.close()}>
    <form edits={edit @draft} key={id} on.submit={await save(form)}>
      <h2>{@title}</h2>
      <div class="fields">
        <NameField value={edit @draft.name}/>
        <OwnerField owner={edit @draft.owner} on.pick={pick_owner(value)}/>
      </div>
      <ParticularsFields draft={edit @draft.particulars}/>
      <BansField draft={edit @draft.particulars.banned_from} edits={edit @bans}/>
      <FormButtons can_remove={@saved is not none} on.remove={remove()} on.cancel={on.close()}/>
    </form>
  </dialog.AlertDialog>
}

view OwnerField(edit owner: Draft<Name>, on.pick: Text) {
  <Field label="Owner">
    <Combobox
      form-part={edit @owner}
      text={@owner.text()}
      options={desk.owners.filter(known => text_search.contains(known, @owner.text()))}
      no_options=""
      on.input={editing.enter(edit @owner, value)}
      on.pick={on.pick(value)}
    >
      view row(known) { {known} }
    </Combobox>
  </Field>
}

view ParticularsFields(edit draft: Draft<Particulars>) {
  <div class="fields">
    <NumberField label="Cargo capacity" unit="tonnes" value={edit @draft.capacity}/>
    <NumberField label="Speed" unit="knots" value={edit @draft.speed}/>
    <NumberField label="Fuel at sea" unit="t a day" value={edit @draft.fuel_at_sea}/>
    <NumberField label="Fuel in port" unit="t a day" value={edit @draft.fuel_in_port}/>
    <NumberField label="Laden draught" unit="metres" value={edit @draft.draught}/>
    <NumberField label="Length" unit="metres" value={edit @draft.length}/>
  </div>
  <label>
    <input type="checkbox" checked={edit @draft.is_ice_class}/>
    "Ice class"
  </label>
}
