// The pool that's open, which is saved in the browser. Other files change it through this one, so
// every change can be undone.
import json
import storage
import extra/undo
import widgets/toasts
import ./rules/example { example_pool }
import ./rules/pool { Pool, Weighting }
import ./rules/reading { read_stored }
import ./rules/reckoning { reckon }
import ./rules/units { Id }
import ./unread

pub const pool_key = "tanker-pool"

pub type Slider = weight(voyage: Id) | fuel_price

// An Undo would erase what another tab has saved, so that ends the history.
live store = storage.slot(
  pool_key,
  example_pool(),
  from_text: read_stored,
  shows_notice: false,
  on.outside_change: forget_history(),
)

// No step is ever dropped, since an old one may be the only copy of a pool that was replaced. A
// step takes about 5 KB for 64 ships, and shares the closed statements with the other steps.
var history = undo.History<Pool>.new(max_steps: 1 << 50)

// The slider whose drag is the latest step in the history.
var dragged: Slider? = none

pub live pool = @store.value
pub live is_unreadable = @store.is_unreadable
pub live is_loss = @pool.earnings < 0
pub live has_money_to_share = @pool.earnings != 0
pub live owners = @pool.owners()
pub live basket = @pool.basket(@pool.weights)
pub live reckoning = reckon(@pool, @pool.weights)
pub live benchmark = @pool.benchmark()
pub live benchmark_reckoning = reckon(@pool, @benchmark?.weights else @pool.weights)
pub live can_undo = @history.can_undo()
pub live can_redo = @history.can_redo()

// After a save has failed, Undo or another tab can still bring the two back together.
pub live is_kept = not @store.has_failed or is_same_pool(@pool, @pool_after_reload)
live pool_after_reload = read_stored(unread.in_slot else "") else example_pool()

// Ids are random, so that two tabs never choose the same one.
pub fn new_id() -> Id { Random.below(1 << 50) }

// Makes a change as one step of the history.
pub fn change<E>(make_change: pure fn(edit Pool) fails E) fails E {
  @dragged = none
  if save(make_change) is some(before) { @history.record(before) }
}

pub fn use(weighting: Weighting) { change(pool => pool.weights = weighting.weights) }

// All the changes of one drag are a single step.
pub fn drag(slider: Slider, make_change: pure fn(edit Pool)) {
  before = save(make_change) else return
  if @dragged != slider { @history.record(before) }
  @dragged = slider
}

pub fn end_drag() { @dragged = none }

// Returns the pool as it was, unless nothing changed.
fn save<E>(make_change: pure fn(edit Pool) fails E) -> Pool? fails E {
  @store.read_again()
  if @is_unreadable and not unread.make_room() {
    toasts.show(
      "Nothing has changed, since this browser has no room to keep both texts that couldn’t be read. Download one, and discard it.",
      kind: :error,
    )
    return none
  }

  replaced = @store.change(saved => {
    before = copy saved
    make_change(edit saved)
    if is_same_pool(saved, before) { none } else { some(before) }
  })

  // After a failed save, the slot won't write over any change to its key, even a removal.
  if @store.has_failed and Storage.get(:local, pool_key) is none { @store.set(@pool) }
  unread.look_again()
  replaced
}

// `==` ignores the order of the records, which can decide an odd cent.
fn is_same_pool(a: Pool, b: Pool) -> Bool { a == b and json.encode(a) == json.encode(b) }

pub fn undo_step() {
  var restored = copy @pool
  if @history.undo(edit restored) { restore(restored) }
  @dragged = none
}

pub fn redo_step() {
  var restored = copy @pool
  if @history.redo(edit restored) { restore(restored) }
  @dragged = none
}

// If another tab has saved a pool that this one hasn't yet heard of, that pool stays.
fn restore(restored: Pool) {
  shown = copy @pool
  _ = save(saved => if is_same_pool(saved, shown) { saved = restored })
}

fn forget_history() {
  @history.clear()
  @dragged = none
}
