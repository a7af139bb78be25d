// The only code that touches the browser's storage. It keeps the pool, and each text that couldn't
// be read as one.
import json
import storage
import widgets/toasts
import ../rules/example { example_pool }
import ../rules/pool { Pool }
import ../rules/reading { read_stored }

const pool_key = "tanker-pool"

// The slot copies unreadable text here as it saves, on top of any earlier one. So an earlier one is
// first moved to a key of its own, which starts with this.
const aside_key = "{pool_key}.unread"

// `on.outside_change` runs when it takes a pool that another tab has saved.
pub helper pool_store(on.outside_change) {
  live slot = storage.slot(
    pool_key,
    example_pool(),
    from_text: read_stored,
    shows_notice: false,
    on.outside_change: on.outside_change(),
  )

  // What the browser has under the pool's key, whether or not that can be read.
  var stored_text = Storage.get(:local, pool_key)
  pub var texts_set_aside = read_set_aside()
  live other_tabs = storage.watch(pool_key, on.outside_change: look_again())

  pub live pool = @slot.value

  // The text that the example is standing in for, until a save sets it aside.
  pub live unreadable_text: Text? = if @slot.is_unreadable { @stored_text } else { none }

  // After a save has failed, Undo or another tab can still bring the two back together.
  pub live is_kept = not @slot.has_failed or is_same_pool(@pool, @pool_after_reload)
  live pool_after_reload = read_stored(@stored_text else "") else example_pool()

  // Changes the newest saved pool. Returns that pool as it was, unless nothing changed.
  pub fn change<E>(make_change: pure fn(edit Pool) fails E) -> Pool? fails E {
    if not get_ready_to_save() { return none }
    replaced = @slot.change(saved => {
      before = copy saved
      make_change(edit saved)
      if is_same_pool(saved, before) { none } else { some(before) }
    })

    recover_from_failed_save()
    look_again()
    replaced
  }

  // Returns false, and says why, if a save would write over a text that was set aside.
  fn get_ready_to_save() -> Bool {
    @slot.read_again()
    if not @slot.is_unreadable { return true }
    look_again()
    if move_earlier_text() { return true }
    toasts.show(
      "Nothing has changed, since this browser has no room to keep both texts that couldn’t be read. Download one, and discard it.",
      kind: :error,
    )
    false
  }

  // After a failed save, the slot won't write over any change to its key, even a removal.
  fn recover_from_failed_save() {
    if @slot.has_failed and Storage.get(:local, pool_key) is none { @slot.set(@pool) }
  }

  pub fn discard(text: Text) {
    // Another tab may have moved it, and saved a pool in its place.
    var keys = aside_keys()
    if text == @unreadable_text { keys.push(pool_key) }
    for key in keys {
      if Storage.get(:local, key) == text { _ = Storage.set(:local, key, none) }
    }

    look_again()
  }

  // A tab doesn't hear of its own writes, so this has to follow each of them.
  fn look_again() {
    @stored_text = Storage.get(:local, pool_key)
    @texts_set_aside = read_set_aside()
  }
}

// `==` ignores the order of the records, which can decide an odd cent.
pub fn is_same_pool(a: Pool, b: Pool) -> Bool { a == b and json.encode(a) == json.encode(b) }

fn aside_keys() -> List<Text> {
  Storage.keys(:local).filter(key => key.starts_with(aside_key))
}

fn read_set_aside() -> Set<Text> {
  Set.of(aside_keys().filter_map(key => Storage.get(:local, key)))
}

// Returns false if the browser is too full to move the earlier text out of the slot's way.
fn move_earlier_text() -> Bool {
  earlier = Storage.get(:local, aside_key) else return true
  Storage.set(:local, "{aside_key}.{Random.below(1 << 50)}", earlier)
    and Storage.set(:local, aside_key, none)
}
