// Text in the browser that can't be read as a pool can be downloaded, until it's discarded.
import json
import test_tabs { BrowserTab, css, open_blank_tab, open_tab, wait }
import ../driving { store_text, stored_key, stored_text }
import ../rules/example { example_pool }

with test_tabs

const set_aside_key = "{stored_key}.unread"
const gulf = "Weight of Gulf diesel"

fn open_with(stored: [(Str, Str)]) -> BrowserTab {
  tab = open_blank_tab()
  for (key, text) in stored { tab.store(:local, key, text) }
  tab.visit("/")
  tab.set_frame_rate(1)
  tab
}

fn button(offer: Int, label: Str) -> Text {
  css("main > .unread:nth-child({offer + 1}) button", text: label)
}

// Downloads each text that's on offer.
fn offered(tab: BrowserTab) -> List<Text> {
  // Only ten downloads can begin in this time.
  wait(1.2s)
  earlier = tab.downloads().size
  for offer in 0..tab.count(css(".unread")) { tab.click(button(offer, "Download the text")) }
  tab.downloads()[earlier..].map(file => file.text())
}

fn discard(tab: BrowserTab, offer: Int) {
  tab.click(button(offer, "Discard the text"))
  tab.click("Discard")
}

test "an unreadable pool is on offer through changes and reloads, until it's discarded" {
  whole = json.encode(example_pool())
  shortened = whole.first_bytes(whole.size - 20)
  tab = open_with([(stored_key, shortened)])
  expect tab.has_text(css(".alert"), "can’t be read, so this is the example")
  expect tab.value(gulf) == "15" and offered(tab) == [shortened]
  tab.type(gulf, "60")
  expect offered(tab) == [shortened] and not tab.has_text(css(".alert"), "this is the example")
  tab.reload()
  expect offered(tab) == [shortened]

  tab.click("Discard the text")
  tab.click("Cancel")
  expect offered(tab) == [shortened]
  discard(tab, 0)
  expect tab.count(css(".alert")) == 0
  tab.reload()
  expect tab.count(css(".alert")) == 0 and tab.value(gulf) == "60"
  expect tab.stored_keys(:local) == [stored_key]
}

test "text that an earlier version set aside is offered exactly as it was" {
  text = each("\u{feff} Ægir 🚢\r\n\t\u{0}\"\n", "", json.encode(example_pool()))
  tab = open_with([(stored_key, json.encode(example_pool())), (set_aside_key, text)])
  expect offered(tab) == [text]
  discard(tab, 0)
  expect offered(tab).is_empty() and tab.stored_keys(:local) == [stored_key]
}

type Event = damage | damage_unheard | slide | slide_elsewhere | undo | reload | discard(offer: u8)

test "whatever happens, just the texts that haven't been discarded are on offer" (
  has_old_text: Bool,
  events: [Event; 6],
) {
  set_time_limit(120s)
  var kept: List<Text> = if has_old_text { ["old"] } else { [] }
  tab = open_with(if has_old_text { [(set_aside_key, "old")] } else { [] })
  other = open_tab("/")
  for count, event in events {
    match event {
      :damage | :damage_unheard => {
        // The test itself mustn't write over a text.
        if kept.any(text => stored_text(tab) == text) { continue }
        store_text(tab, "damaged {count}", is_heard: event is :damage)
        kept.push("damaged {count}")
        if event is :damage_unheard { tab.type(gulf, "{count}") }
      }
      :slide => tab.type(gulf, "{count}")
      :slide_elsewhere => other.type(gulf, "{count}")
      :undo => tab.press("control+z")
      :reload => tab.reload()
      :discard(choice) => if not kept.is_empty() {
        offer = Int(choice) % kept.size
        discarded = offered(tab)[offer]
        discard(tab, offer)
        kept.retain(text => text != discarded)
      }
    }

    expect offered(tab).sorted() == kept.sorted()
  }
}

test "no text is lost when the browser is full" {
  tab = open_with([(stored_key, "new"), (set_aside_key, "old")])
  tab.set_storage_full(true)
  tab.type(gulf, "60")
  expect tab.has_text(css("body"), "Nothing has changed, since this browser has no room")
  expect tab.value(gulf) == "15" and offered(tab) == ["new", "old"]
  discard(tab, 1)
  tab.type(gulf, "60")
  expect offered(tab) == ["new"]
  tab.set_storage_full(false)
  tab.type(gulf, "70")
  tab.reload()
  expect tab.value(gulf) == "70" and offered(tab) == ["new"]
}
