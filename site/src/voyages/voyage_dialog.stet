import widgets/dialog
import ../desk
import ../parts/forms { Editing, FormButtons, NameField, NumberField }
import ../rules/units { Id }
import ../rules/voyages { Voyage }

pub view VoyageDialog(editing: Editing<Voyage>, on.save: Id, on.close) {
  live title = if editing.is_new { "Add a voyage" } else { "Edit voyage" }

  fn save(voyage: Voyage) {
    forms.submit(pool => pool.put_voyage(voyage))
    on.save(voyage.id)
    on.close()
  }

  fn remove() {
    id = editing.id
    if forms.remove(editing.start?.name else "", pool => pool.remove_voyage(id)) { on.close() }
  }

  <dialog.AlertDialog aria-label={@title} on.close={on.close()}>
    <form on.submit={save(form)}>
      <h2>{@title}</h2>
      <input type="hidden" name="id" value={editing.id}/>
      <NameField start={editing.start?.name}/>
      <Terms start={editing.start}/>
      <FormButtons is_new={editing.is_new} on.remove={remove()} on.cancel={on.close()}/>
    </form>
  </dialog.AlertDialog>
}

view Terms(start: Voyage?) {
  <div class="fields">
    <PortField label="Load at" name="load_port" value={start?.load_port}/>
    <PortField label="Discharge at" name="discharge_port" value={start?.discharge_port}/>
    <NumberField label="Distance, one way" unit="miles" name="distance" value={start?.distance}/>
    <NumberField label="Time in both ports" unit="days" name="port_days" value={start?.port_days}/>
    <NumberField label="Cargo on offer" unit="tonnes" name="parcel" value={start?.parcel}/>
    <NumberField
      label="Freight rate"
      unit="$ a tonne"
      name="freight_rate"
      value={start?.freight_rate}
    />
    <NumberField label="Port and canal dues" unit="$" name="dues" value={start?.dues}/>
  </div>
}

view PortField(label: Str, ...select) {
  <label>
    {label}
    <select ...>
      <option value="">"Choose a port"</option>
      for id, port in desk.pool.ports { <option value={id}>{port.name}</option> }
    </select>
  </label>
}
