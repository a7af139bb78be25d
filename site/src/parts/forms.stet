// What the dialogs for ships, ports, voyages and spells share.
import calls
import icons { Icon }
import widgets/toasts
import ../desk
import ../rules/pool { Pool, Refusal }
import ../rules/units { Id, Name }

// What a dialog is open for. A new record has its id already, so saving twice can't add it twice.
pub data Editing<T> { id: Id, start: T?, is_new: Bool }

pub fn adding<T: Owned>(take start: T? = none) -> Editing<T> {
  Editing { id: desk.new_id(), start, is_new: true }
}

pub fn changing<T: Owned>(id: Id, take record: T) -> Editing<T> {
  Editing { id, start: record, is_new: false }
}

// Makes a form's change. If the pool refuses it, the form says why and stays open.
pub fn submit(make_change: pure fn(edit Pool) fails Refusal) {
  desk.change(make_change) catch refusal {
    fail calls.invalid(explain(refusal), field: if refusal is :name_taken { "name" } else { none })
  }
}

fn explain(refusal: Refusal) -> Text {
  match refusal {
    :name_taken => "That name is already in use."
    :no_such_port => "One of those ports has been removed."
    :no_such_ship => "That ship has left the pool."
    :port_in_use(voyage) => "“{voyage}” calls there. Change or remove that voyage first."
  }
}

// Makes a change that removes something, says how that went, and returns whether it has gone.
pub fn remove(name: Str, make_change: pure fn(edit Pool) fails Refusal) -> ignorable Bool {
  desk.change(make_change) catch refusal {
    toasts.show(explain(refusal), kind: :warning)
    return false
  }

  toasts.show("Removed “{name}”. You can undo that.")
  true
}

pub view NameField(start: Name?) {
  <label>"Name" <input name="name" autocomplete="off" autofocus value={start else ""}/></label>
}

pub view NumberField(label: Str, unit: Str, ...input) {
  <label>
    {label}
    <span class="input">
      <input inputmode="decimal" autocomplete="off" aria-label={label} .../><span>{unit}</span>
    </span>
  </label>
}

pub view FormButtons(is_new: Bool, on.remove, on.cancel) {
  <footer>
    if not is_new {
      <button type="button" class="ghost danger remove" on.click={on.remove()}>
        <Icon name={icons.trash_2}/>"Remove"
      </button>
    }
    <button type="button" on.click={on.cancel()}>"Cancel"</button>
    <button class="primary">"Save"</button>
  </footer>
}

pub view EditButton(name: Str, ...button) {
  <button class="ghost icon small" aria-label="Edit {name}" data-tip="Edit" ...>
    <Icon name={icons.pencil}/>
  </button>
}
