import widgets/dialog
import ../parts/forms { Editing, FormButtons, NameField, NumberField }
import ../rules/ships { Port }

pub view PortDialog(editing: Editing<Port>, on.close) {
  live title = if editing.is_new { "Add a port" } else { "Edit port" }

  fn save(port: Port) {
    forms.submit(pool => pool.put_port(port))
    on.close()
  }

  fn remove() {
    id = editing.id
    if forms.remove(editing.start?.name else "", pool => pool.remove_port(id)) { on.close() }
  }

  <dialog.AlertDialog aria-label={@title} on.close={on.close()}>
    <form on.submit={save(form)}>
      <h2>{@title}</h2>
      <input type="hidden" name="id" value={editing.id}/>
      <NameField start={editing.start?.name}/>
      <div class="fields">
        <NumberField
          label="Deepest draught"
          unit="metres"
          name="max_draught"
          value={editing.start?.max_draught}
        />
        <NumberField
          label="Greatest length"
          unit="metres"
          name="max_length"
          value={editing.start?.max_length}
        />
      </div>
      <label>
        <input type="checkbox" name="has_ice" checked={editing.start?.has_ice else false}/>
        "Only ice-class ships may enter"
      </label>
      <FormButtons is_new={editing.is_new} on.remove={remove()} on.cancel={on.close()}/>
    </form>
  </dialog.AlertDialog>
}
