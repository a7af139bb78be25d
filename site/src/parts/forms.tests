// In every form, a message goes just under its own field, which is marked as invalid.
import json
import test_tabs { BrowserTab, css, open_tab, wait }
import ../driving { close_period, store_text, stored_text }
import ../rules/example { example_pool }

with test_tabs

// A number's border is that of the box around it and its unit, and a ship's bans have a box too.
const boxes = ".input, .multi-select"

const marked =
  "dialog :is(:is({boxes}):has(> [aria-invalid=true]), :not({boxes}) > [aria-invalid=true])"

fn lefts(tab: BrowserTab) -> List<F64> {
  tab.bounding_boxes(css("dialog label")).map(box => box.x.round())
}

fn expect_messages(tab: BrowserTab, count: Int) {
  wait(1s)
  before = lefts(tab)
  tab.click("Save")
  (fields, messages) = (tab.bounding_boxes(css(marked)), tab.bounding_boxes(css(".field-error")))
  expect fields.size == count and messages.size == count
  for i, field in fields {
    expect (messages[i].x - field.x).abs() < 1.0 and messages[i].width < field.width + 1.0
    expect 0.0 <= messages[i].y - (field.y + field.height) < 12.0
  }

  expect lefts(tab) == before
}

test "each field of a blank form has its message under it" {
  (address, button, count) = each(
    ("/fleet", "Add a ship", 8),
    ("/ports", "Add a port", 3),
    ("/voyages", "Add a voyage", 8),
    ("/", "Save these weights", 1),
  )

  tab = open_tab(address)
  tab.resize(each(390, 1280), 1200)
  tab.click(button)
  expect_messages(tab, count)
}

test "so has each field of a spell and of the earnings" {
  (button, field, entry) = each(
    ("Add days out of service", "Why", ""),
    ("Add days out of service", "First day out", ""),
    ("Add days out of service", "Last day out", "2026-11-01"),
    ("Enter earnings", "The pool’s net earnings", "lots"),
    ("Enter earnings", "First day", ""),
    ("Enter earnings", "Last day", "2026-11-01"),
  )

  tab = open_tab("/payouts")
  tab.click(button)
  tab.type(field, entry)
  expect_messages(tab, 1)
}

test "so has a choice that another tab has taken away" {
  (address, button, field, entry) = each(
    ("/fleet", "Edit Niger Star", "Name", "Great Egret"),
    ("/voyages?voyage=0", "Edit this voyage", "Load at", "Dublin"),
    ("/voyages?voyage=0", "Edit this voyage", "Discharge at", "Dublin"),
    ("/payouts", "Add days out of service", "Which ship", "Jade Orchid"),
  )

  tab = open_tab(address)
  tab.click(button)
  tab.type(field, entry)
  var pool = example_pool()
  pool.remove_ship(4)
  pool.remove_voyage(5)
  pool.remove_port(7)
  theirs = json.encode(pool).replace("Little Egret", "Great Egret")
  store_text(tab, theirs, is_heard: each(false, true))
  expect_messages(tab, 1)
  expect tab.attribute(field, "aria-invalid") == "true"
}

test "so has an owner's new name" {
  tab = open_tab("/fleet")
  tab.click("Rename Okafor Lines")
  tab.type("Name", each("", "Lim Brothers"))
  expect_messages(tab, 1)
}

test "so has a ban that's no port's name" {
  tab = open_tab("/fleet")
  tab.resize(each(390, 1280), 1200)
  tab.click("Edit Coral Orchid")
  tab.type("Ports that refuse her, whatever her size", "Lagoss")
  expect_messages(tab, 1)
}

test "so have the corrected earnings" {
  tab = open_tab("/payouts")
  close_period(tab)
  tab.visit("/history/2026-12-01")
  tab.click("Correct earnings")
  tab.type("The pool’s net earnings", "lots")
  expect_messages(tab, 1)
}

// Finds the open form's text fields as a person would, so that one that's added later is found too.
fn text_fields(tab: BrowserTab) -> List<Text> {
  field = "dialog input:not([type=date], [type=checkbox])"
  var names = Set<Text>()
  while names.size < tab.count(css(field)) {
    if tab.count(css("{field}:focus")) == 1 { _ = names.add(tab.name_of(css("{field}:focus"))) }
    tab.press("tab")
  }

  names.into_list()
}

test "whatever is typed in any field is saved, or else is refused under that field" {
  set_time_limit(120s)
  (address, button) = each(
    ("/", "Save these weights"),
    ("/payouts", "Enter earnings"),
    ("/payouts", "Edit Dry dock of Aegean Titan"),
    ("/history/2026-12-01", "Correct earnings"),
    ("/fleet", "Edit Niger Star"),
    ("/fleet", "Rename Okafor Lines"),
    ("/voyages?voyage=0", "Edit this voyage"),
    ("/ports", "Edit Dublin"),
  )

  tab = open_tab("/payouts")
  close_period(tab)
  before = stored_text(tab)
  tab.visit(address)
  tab.click(button)
  for field in text_fields(tab) {
    for text in ["17", "Lagos"] {
      tab.type(field, text)
      tab.click("Save")
      is_refused = tab.count(css("dialog")) == 1
      expect (stored_text(tab) == before) == is_refused
      if is_refused { expect tab.attribute(field, "aria-invalid") == "true" }
      tab.click(if is_refused { "Cancel" } else { "Undo" })
      tab.click(button)
    }
  }
}
