import text_search
import widgets/combobox { Combobox, MultiSelect, Option }
import widgets/dialog
import ../desk
import ../parts/forms { Editing, FormButtons, NameField, NumberField }
import ../rules/ships { Particulars, Ship }
import ../rules/units { Id, Name }

pub view ShipDialog(editing: Editing<Ship>, on.close) {
  live title = if editing.is_new { "Add a ship" } else { "Edit ship" }

  fn save(name: Name, owner: Name, particulars: Particulars) {
    ship = Ship { id: editing.id, name: name.trim(), owner: owner.trim(), particulars }
    forms.submit(pool => pool.put_ship(ship))
    on.close()
  }

  fn remove() {
    id = editing.id
    if forms.remove(editing.start?.name else "", pool => pool.remove_ship(id)) { on.close() }
  }

  <dialog.AlertDialog aria-label={@title} on.close={on.close()}>
    <form on.submit={save(form)}>
      <h2>{@title}</h2>
      <div class="fields">
        <NameField start={editing.start?.name}/>
        <OwnerField owner={editing.start?.owner else ""}/>
      </div>
      <ParticularsFields start={editing.start?.particulars}/>
      <FormButtons is_new={editing.is_new} on.remove={remove()} on.cancel={on.close()}/>
    </form>
  </dialog.AlertDialog>
}

view OwnerField(owner: Str) {
  var typed: Text = owner

  <label>
    "Owner"
    <Combobox
      name="owner"
      text={@typed}
      options={desk.owners.filter(known => text_search.contains(known, @typed))}
      no_options=""
      on.input={@typed = value}
      on.pick={@typed = value}
    >
      view row(known) { {known} }
    </Combobox>
  </label>
}

view ParticularsFields(start: Particulars?) {
  <div class="fields">
    <NumberField label="Cargo capacity" unit="tonnes" name="capacity" value={start?.capacity}/>
    <NumberField label="Speed" unit="knots" name="speed" value={start?.speed}/>
    <NumberField label="Fuel at sea" unit="t a day" name="fuel_at_sea" value={start?.fuel_at_sea}/>
    <NumberField
      label="Fuel in port"
      unit="t a day"
      name="fuel_in_port"
      value={start?.fuel_in_port}
    />
    <NumberField label="Laden draught" unit="metres" name="draught" value={start?.draught}/>
    <NumberField label="Length" unit="metres" name="length" value={start?.length}/>
  </div>
  <label>
    <input type="checkbox" name="is_ice_class" checked={start?.is_ice_class else false}/>
    "Ice class"
  </label>
  <BansField banned_from={start?.banned_from else []}/>
}

view BansField(banned_from: List<Id>) {
  var chosen = port_options(id => banned_from.has(id))
  var search = ""

  <div class="stack bans">
    <label for="bans">"Ports that refuse her, whatever her size"</label>
    <MultiSelect
      id="bans"
      name="banned_from"
      chosen={@chosen}
      options={port_options(_ => true).filter(port => text_search.contains(port.label, @search))}
      on.search={@search = value}
      on.change={@chosen = value}
    />
  </div>
}

fn port_options(is_wanted: fn(Id) -> Bool) -> List<Option> {
  ports = desk.pool.ports.values().filter(port => is_wanted(port.id))
  ports.map(port => Option { value: "{port.id}", label: port.name })
}
