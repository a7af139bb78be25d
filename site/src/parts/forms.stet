// What the dialogs for ships, ports, voyages and spells share. Each is opened with an id, and adds
// a record if the pool has none with that id, so saving twice can't add two.
import calls
import icons { Icon }
import widgets/toasts
import ../desk
import ../rules/merging { FormRefusal }
import ../rules/pool { Pool, Refusal }
import ./show

// What a form says of a refusal, and the field that it says it under.
data Explanation { message: Text, field: Text? = none }

// Makes a form's change. If that's refused, the form says why and stays open.
pub fn submit(make_change: pure fn(edit Pool) fails Refusal | FormRefusal) {
  desk.change(make_change) catch failure {
    Explanation { message, field } = match failure {
      Refusal(refusal) => explain(refusal)
      FormRefusal(refusal) => explain_form(refusal)
    }

    // Another tab's change may blank a select, which would clear its message. So that's drawn
    // first.
    await sleep(0ms)
    fail calls.invalid(message, field: field)
  }
}

fn under(field: Str, message: Str) -> Explanation { Explanation { message, field } }

fn at_the_end(message: Str) -> Explanation { Explanation { message } }

fn explain(refusal: Refusal) -> Explanation {
  match refusal {
    :name_taken => under("name", "That name is already in use.")
    :no_load_port => under("load_port", "That port has been removed.")
    :no_discharge_port => under("discharge_port", "That port has been removed.")
    :no_such_ship => under("ship", "That ship has left the pool.")
    :port_in_use(voyage) =>
      at_the_end("“{voyage}” calls there. Change or remove that voyage first.")
    :not_after_closed(last) => under(
      "period.first",
      "The period has to start after the last one that was closed, {show.period(last)}.",
    )
    :not_closed => at_the_end("This period is no longer closed, so nothing was saved.")
    :statement_changed => at_the_end(
      "The statement has changed since it was shown here, so nothing was closed. Cancel, and check it again."
    )
    :no_ship_in_service(period) => at_the_end(
      "That would leave money with no ship in service to share it, from {show.period(period)}."
    )
    :no_next_period =>
      at_the_end("The next period would end after the year 9999, so this one can’t be closed.")
    :owner_has_no_ship =>
      at_the_end("This owner no longer has a ship in the pool, so nothing was saved.")
    :name_of_owner => under("name", "Another owner has that name.")
    :name_of_past_owner => under(
      "name",
      "Another owner has that name. They have left the pool, but still have a total in History.",
    )
  }
}

fn explain_form(refusal: FormRefusal) -> Explanation {
  match refusal {
    :removed => at_the_end("This has been removed in another tab, so nothing was saved.")
    :no_port_to_ban => under(
      "particulars.banned_from",
      "No port has that name. Pick one from the list, or clear this field.",
    )
    :spell_dates_clash => under(
      "last",
      "Another tab has changed the dates too. The last day can't be before the first.",
    )
    :period_dates_clash => under(
      "period.last",
      "Another tab has changed the dates too. A period ends on or after its first day, and lasts a year at most.",
    )
    :period_not_open => at_the_end(
      "This form’s period is no longer open, so nothing was saved. Another tab may have closed it."
    )
    :owner_was_renamed =>
      at_the_end("This owner has been renamed in another tab, so nothing was saved.")
    :owner_unknown => under(
      "owner",
      "Another tab has changed the owners, and the page can’t tell who this owner now is. Clear this field, and pick one.",
    )
  }
}

// Makes a change that removes something, says how that went, and returns whether it has gone.
pub fn remove(name: Str, make_change: pure fn(edit Pool) fails Refusal) -> ignorable Bool {
  desk.change(make_change) catch refusal {
    toasts.show(explain(refusal).message, kind: :warning)
    return false
  }

  toasts.show("Removed “{name}”. You can undo that.")
  true
}

// A message is put after its field's label, so this gives the two a box of their own.
pub view Field(label: Str, children: view()) {
  <div class="form-field"><label>{label} children()</label></div>
}

pub view NameField(...input) {<Field label="Name"><input autocomplete="off" autofocus .../></Field>}

pub view NumberField(label: Str, unit: Str, ...input) {
  <Field label={label}>
    <span class="input">
      <input inputmode="decimal" autocomplete="off" aria-label={label} .../><span>{unit}</span>
    </span>
  </Field>
}

pub view FormButtons(can_remove: Bool = false, on.remove, on.cancel) {
  <footer>
    if can_remove {
      <button type="button" class="ghost danger remove" on.click={on.remove()}>
        <Icon name={icons.trash_2}/>"Remove"
      </button>
    }
    <button type="button" on.click={on.cancel()}>"Cancel"</button>
    <button class="primary">"Save"</button>
  </footer>
}

pub view EditButton(name: Str, ...button) {
  <button class="ghost icon small" aria-label="Edit {name}" data-tip="Edit" ...>
    <Icon name={icons.pencil}/>
  </button>
}
