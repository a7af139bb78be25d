// Two tabs each change some of a form's fields. Each field must end as the later tab to change it
// left it, and the rest of the pool as it was.
import test_tabs { BrowserTab, css, open_tab }
import ./driving { add_ban, lift_ban, store_text, stored_text }

with test_tabs

// An entry has what each tab would type. Any mix of those and the example's values is allowed.
type Field = entry(label: Text, earlier: Text, later: Text) | box(label: Text) | ban(port: Text)

table Form | address: Str        | button: Str {
  ship     | "/fleet"            | "Edit Coral Orchid"
  port     | "/ports"            | "Edit Lagos"
  voyage   | "/voyages?voyage=5" | "Edit this voyage"
  spell    | "/payouts"          | "Edit Dry dock of Aegean Titan"
  earnings | "/payouts"          | "Enter earnings"
}

fn Form.fields(self) -> List<Field> {
  match self {
    :ship => [
      :entry("Name", "Auk", "Brute"), :entry("Owner", "Ann", "Bo"),
      :entry("Cargo capacity", "100", "200"), :entry("Speed", "10", "11"),
      :entry("Fuel at sea", "20", "21"), :entry("Fuel in port", "1", "2"),
      :entry("Laden draught", "8", "9"), :entry("Length", "150", "151"),
      :box("Ice class"), :ban("New York"), :ban("Lagos"), :ban("Santos"),
    ]
    :port => [
      :entry("Name", "Oulu", "Leith"), :entry("Deepest draught", "8", "9"),
      :entry("Greatest length", "150", "151"), :box("Only ice-class ships may enter"),
    ]
    :voyage => [
      :entry("Name", "Out", "Back"),
      :entry("Load at", "Jubail", "Houston"),
      :entry("Discharge at", "Lagos", "Santos"),
      :entry("Distance, one way", "100", "200"),
      :entry("Time in both ports", "1", "2"),
      :entry("Cargo on offer", "300", "400"),
      :entry("Freight rate", "8", "9"),
      :entry("Port and canal dues", "500", "600"),
    ]
    :spell => [
      :entry("Which ship", "Niger Star", "Sooty Tern"),
      :entry("Why", "Survey", "Strike"),
      :entry("First day out", "2026-12-02", "2026-12-03"),
      :entry("Last day out", "2026-12-20", "2026-12-21"),
    ]
    :earnings => [
      :entry("The pool’s net earnings", "100", "-200"),
      :entry("First day", "2026-12-02", "2026-12-03"),
      :entry("Last day", "2026-12-20", "2026-12-21"),
    ]
  }
}

type ChangedBy = neither | earlier | later | both

fn open_form(form: Form, browser: Str) -> BrowserTab {
  tab = open_tab(form.address, browser: browser)
  tab.click(form.button)
  tab
}

fn change(tab: BrowserTab, field: Field, is_later: Bool) {
  match field {
    :entry(label, earlier, later) => tab.type(label, if is_later { later } else { earlier })
    :box(label) => tab.click(label)
    :ban("New York") => lift_ban(tab, "New York")
    :ban(port) => add_ban(tab, port)
  }
}

fn save(tab: BrowserTab) -> Text? {
  tab.click("Save")
  expect tab.count(css("dialog")) == 0
  stored_text(tab)
}

test "two tabs' saves come to the same as one tab that makes both changes" {
  set_time_limit(120s)
  (form, is_heard) = (Form.all[each(0..Form.all.size)], each(false, true))

  // Each field has a turn at each way of being changed.
  turn = each(0..ChangedBy.all.size)
  (earlier, later, alone) =
    (open_form(form, "earlier"), open_form(form, "later"), open_form(form, "alone"))
  for i, field in form.fields() {
    changed_by = ChangedBy.all[(i + turn) % ChangedBy.all.size]
    if changed_by is :earlier | :both { change(earlier, field, false) }
    if changed_by is :later | :both { change(later, field, true) }
    if changed_by is not :neither { change(alone, field, changed_by is not :earlier) }
  }

  store_text(later, save(earlier), is_heard: is_heard)
  expect save(later) == save(alone)
}
