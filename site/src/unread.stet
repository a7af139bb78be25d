// Keeps each text that couldn't be read as a pool, and offers it until it's discarded.
import browser
import icons { Icon }
import storage
import widgets/dialog
import ./desk { pool_key }

// The slot copies unreadable text here as it saves, on top of any earlier one. So an earlier one is
// first moved to a key of its own, which starts with this.
const aside_key = "{pool_key}.unread"

pub var in_slot = Storage.get(:local, pool_key)
var set_aside = read_set_aside()

live other_tabs = storage.watch(pool_key, on.outside_change: look_again())
live unreadable: Text? = if desk.is_unreadable { @in_slot } else { none }

fn aside_keys() -> List<Text> {
  Storage.keys(:local).filter(key => key.starts_with(aside_key))
}

fn read_set_aside() -> Set<Text> {
  Set.of(aside_keys().filter_map(key => Storage.get(:local, key)))
}

// A tab doesn't hear of its own writes, so this has to follow each of them.
pub fn look_again() {
  @in_slot = Storage.get(:local, pool_key)
  @set_aside = read_set_aside()
}

// Returns false if the browser is too full to move the earlier text out of the slot's way.
pub fn make_room() -> Bool {
  look_again()
  earlier = Storage.get(:local, aside_key) else return true
  Storage.set(:local, "{aside_key}.{desk.new_id()}", earlier)
    and Storage.set(:local, aside_key, none)
}

pub view UnreadTexts() {
  if @unreadable is some(text) {
    <Offer text={text}>
      "The pool that was saved in this browser can’t be read, so this is the example. If you saved yours to a file, open that."
    </Offer>
  }
  for text in @set_aside.into_list() {
    if text == @unreadable { continue }
    <Offer text={text}>"A pool that was saved in this browser couldn’t be read."</Offer>
  }
}

view Offer(text: Str, children: view()) {
  <div class="alert danger unread" role="alert">
    <p>
      children()
      " The unreadable text ({text.size.with_noun("byte", "bytes")}) is kept until you discard it."
    </p>
    <div class="row">
      <button on.click={Files.download(File([text], "tanker-pool-unread.json"))}>
        <Icon name={icons.download}/>"Download the text"
      </button>
      <button class="ghost danger" on.click={ask_to_discard(text)}>"Discard the text"</button>
    </div>
  </div>
}

action ask_to_discard(text: Text) {
  skip if running

  is_sure = await dialog.confirm(
    "Discard the text that couldn’t be read?",
    detail: "It may be the only copy of that pool, and this can’t be undone.",
    accept: "Discard",
    is_destructive: true,
  )

  if not is_sure { return }

  // Another tab may have moved it, and saved a pool in its place.
  var keys = aside_keys()
  if text == @unreadable { keys.push(pool_key) }
  for key in keys {
    if Storage.get(:local, key) == text { _ = Storage.set(:local, key, none) }
  }

  look_again()
}
