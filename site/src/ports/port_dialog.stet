import editing { Draft }
import widgets/dialog
import ../desk
import ../parts/forms { FormButtons, NameField, NumberField }
import ../rules/merging { save_port }
import ../rules/ships { Port }
import ../rules/units { Id }

pub view PortDialog(id: Id, on.close) {
  live saved = desk.pool.ports.get(id)

  // allow(unchecked-edit): Only what was changed here is saved, and the later save wins.
  var draft = Draft.of(@saved).preset((edit new) => new.id.set(id))
  live title = if @saved is none { "Add a port" } else { "Edit port" }

  fn save(port: Port) {
    was = copy @saved
    await forms.submit(pool => save_port(edit pool, was, port))
    await on.close()
  }

  fn remove() {
    port = copy (@saved else return)
    if forms.remove(port.name, pool => pool.remove_port(port.id)) { on.close() }
  }

  <dialog.AlertDialog aria-label={@title} on.close={on.close()}>
    <form edits={edit @draft} key={id} on.submit={await save(form)}>
      <h2>{@title}</h2>
      <NameField value={edit @draft.name}/>
      <div class="fields">
        <NumberField label="Deepest draught" unit="metres" value={edit @draft.max_draught}/>
        <NumberField label="Greatest length" unit="metres" value={edit @draft.max_length}/>
      </div>
      <label>
        <input type="checkbox" checked={edit @draft.has_ice}/>
        "Only ice-class ships may enter"
      </label>
      <FormButtons can_remove={@saved is not none} on.remove={remove()} on.cancel={on.close()}/>
    </form>
  </dialog.AlertDialog>
}
