// What the dialogs for ships, ports, voyages and spells share. Each is opened with an id, and adds
// a record if the pool has none with that id, so saving twice can't add two.
import calls
import icons { Icon }
import widgets/toasts
import ../desk
import ../rules/pool { Pool, Refusal }
import ./show

// Makes a form's change. If the pool refuses it, the form says why and stays open.
pub fn submit(make_change: pure fn(edit Pool) fails Refusal) {
  desk.change(make_change) catch refusal {
    // Another tab's change may blank a select, which would clear its message. So that's drawn
    // first.
    await sleep(0ms)
    fail calls.invalid(explain(refusal), field: field_at_fault(refusal))
  }
}

table field_at_fault(refusal: Refusal) -> Str? {
  :name_taken          => "name"
  :name_of_owner       => "name"
  :name_of_past_owner  => "name"
  :owner_unknown       => "owner"
  :no_load_port        => "load_port"
  :no_discharge_port   => "discharge_port"
  :no_port_to_ban      => "particulars.banned_from"
  :no_such_ship        => "ship"
  :spell_dates_clash   => "last"
  :period_dates_clash  => "period.last"
  :not_after_closed(_) => "period.first"
  else                 => none
}

fn explain(refusal: Refusal) -> Text {
  match refusal {
    :name_taken => "That name is already in use."
    :no_load_port | :no_discharge_port => "That port has been removed."
    :no_port_to_ban => "No port has that name. Pick one from the list, or clear this field."
    :no_such_ship => "That ship has left the pool."
    :port_in_use(voyage) => "“{voyage}” calls there. Change or remove that voyage first."
    :removed => "This has been removed in another tab, so nothing was saved."
    :spell_dates_clash =>
      "Another tab has changed the dates too. The last day can't be before the first."
    :period_dates_clash => "Another tab has changed the dates too. A period ends on or after its first day, and lasts a year at most."
    :not_after_closed(last) =>
      "The period has to start after the last one that was closed, {show.period(last)}."
    :period_not_open =>
      "This form’s period is no longer open, so nothing was saved. Another tab may have closed it."
    :not_closed => "This period is no longer closed, so nothing was saved."
    :statement_changed => "The statement has changed since it was shown here, so nothing was closed. Cancel, and check it again."
    :no_ship_in_service(period) =>
      "That would leave money with no ship in service to share it, from {show.period(period)}."
    :no_next_period => "The next period would end after the year 9999, so this one can’t be closed."
    :owner_was_renamed => "This owner has been renamed in another tab, so nothing was saved."
    :owner_has_no_ship => "This owner no longer has a ship in the pool, so nothing was saved."
    :owner_unknown => "Another tab has changed the owners, and the page can’t tell who this owner now is. Clear this field, and pick one."
    :name_of_owner => "Another owner has that name."
    :name_of_past_owner =>
      "Another owner has that name. They have left the pool, but still have a total in History."
  }
}

// Makes a change that removes something, says how that went, and returns whether it has gone.
pub fn remove(name: Str, make_change: pure fn(edit Pool) fails Refusal) -> ignorable Bool {
  desk.change(make_change) catch refusal {
    toasts.show(explain(refusal), kind: :warning)
    return false
  }

  toasts.show("Removed “{name}”. You can undo that.")
  true
}

// A message is put after its field's label, so this gives the two a box of their own.
pub view Field(label: Str, children: view()) {
  <div class="form-field"><label>{label} children()</label></div>
}

pub view NameField(...input) {<Field label="Name"><input autocomplete="off" autofocus .../></Field>}

pub view NumberField(label: Str, unit: Str, ...input) {
  <Field label={label}>
    <span class="input">
      <input inputmode="decimal" autocomplete="off" aria-label={label} .../><span>{unit}</span>
    </span>
  </Field>
}

pub view FormButtons(can_remove: Bool = false, on.remove, on.cancel) {
  <footer>
    if can_remove {
      <button type="button" class="ghost danger remove" on.click={on.remove()}>
        <Icon name={icons.trash_2}/>"Remove"
      </button>
    }
    <button type="button" on.click={on.cancel()}>"Cancel"</button>
    <button class="primary">"Save"</button>
  </footer>
}

pub view EditButton(name: Str, ...button) {
  <button class="ghost icon small" aria-label="Edit {name}" data-tip="Edit" ...>
    <Icon name={icons.pencil}/>
  </button>
}
