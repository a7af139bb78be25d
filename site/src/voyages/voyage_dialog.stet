import editing { Draft }
import widgets/dialog
import ../desk
import ../parts/forms { Field, FormButtons, NameField, NumberField }
import ../rules/merging { save_voyage }
import ../rules/units { Id }
import ../rules/voyages { Voyage }

pub view VoyageDialog(id: Id, on.save: Id, on.close) {
  live saved = desk.pool.voyages.get(id)

  // allow(unchecked-edit): Only what was changed here is saved, and the later save wins.
  var draft = Draft.of(@saved).preset((edit new) => new.id.set(id))
  live title = if @saved is none { "Add a voyage" } else { "Edit voyage" }

  fn save(voyage: Voyage) {
    was = copy @saved
    await forms.submit(pool => save_voyage(edit pool, was, voyage))
    await on.save(voyage.id)
    await on.close()
  }

  fn remove() {
    voyage = copy (@saved else return)
    if forms.remove(voyage.name, pool => pool.remove_voyage(voyage.id)) { on.close() }
  }

  <dialog.AlertDialog aria-label={@title} on.close={on.close()}>
    <form edits={edit @draft} key={id} on.submit={await save(form)}>
      <h2>{@title}</h2>
      <NameField value={edit @draft.name}/>
      <Terms draft={edit @draft}/>
      <FormButtons can_remove={@saved is not none} on.remove={remove()} on.cancel={on.close()}/>
    </form>
  </dialog.AlertDialog>
}

view Terms(edit draft: Draft<Voyage?>) {
  <div class="fields">
    <PortField label="Load at" value={edit @draft.load_port}/>
    <PortField label="Discharge at" value={edit @draft.discharge_port}/>
    <NumberField label="Distance, one way" unit="miles" value={edit @draft.distance}/>
    <NumberField label="Time in both ports" unit="days" value={edit @draft.port_days}/>
    <NumberField label="Cargo on offer" unit="tonnes" value={edit @draft.parcel}/>
    <NumberField label="Freight rate" unit="$ a tonne" value={edit @draft.freight_rate}/>
    <NumberField label="Port and canal dues" unit="$" value={edit @draft.dues}/>
  </div>
}

view PortField(label: Str, ...select) {
  <Field label={label}>
    <select ...>
      <option value="">"Choose a port"</option>
      for id, port in desk.pool.ports { <option value={id}>{port.name}</option> }
    </select>
  </Field>
}
