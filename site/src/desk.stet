// The pool that's open, and its Undo steps. Other files change it through this one, so every change
// can be undone.
import extra/undo
import ./rules/pool { Pool, Weighting }
import ./rules/reckoning { reckon }
import ./rules/units { Id }
import ./storage/store { is_same_pool, pool_store }

pub type Slider = weight(voyage: Id) | fuel_price

// An Undo would erase what another tab has saved, so the steps are then forgotten.
live store = pool_store(on.outside_change: forget_undo_steps())

// No step is ever dropped, since an old one may be the only copy of a pool that was replaced. A
// step takes about 5 KB for 64 ships, and shares the closed statements with the other steps.
var undo_steps = undo.History<Pool>.new(max_steps: 1 << 50)

// The slider whose drag is the latest Undo step.
var dragged: Slider? = none

pub live pool = @store.pool
pub live is_loss = @pool.earnings < 0
pub live has_money_to_share = @pool.earnings != 0
pub live owners = @pool.owners()
pub live basket = @pool.basket(@pool.weights)
pub live reckoning = reckon(@pool, @pool.weights)
pub live benchmark = @pool.benchmark()
pub live benchmark_reckoning = reckon(@pool, @benchmark?.weights else @pool.weights)
pub live can_undo = @undo_steps.can_undo()
pub live can_redo = @undo_steps.can_redo()

// What storage/notices.stet tells the user of.
pub live is_kept = @store.is_kept
pub live unreadable_text = @store.unreadable_text
pub live texts_set_aside = @store.texts_set_aside

pub fn discard_text(text: Text) { @store.discard(text) }

// Ids are random, so that two tabs never choose the same one.
pub fn new_id() -> Id { Random.below(1 << 50) }

// Makes a change as one Undo step.
pub fn change<E>(make_change: pure fn(edit Pool) fails E) fails E {
  @dragged = none
  if @store.change(make_change) is some(before) { @undo_steps.record(before) }
}

pub fn use(weighting: Weighting) { change(pool => pool.weights = weighting.weights) }

// All the changes of one drag are a single step.
pub fn drag(slider: Slider, make_change: pure fn(edit Pool)) {
  before = @store.change(make_change) else return
  if @dragged != slider { @undo_steps.record(before) }
  @dragged = slider
}

pub fn end_drag() { @dragged = none }

pub fn undo_step() {
  var restored = copy @pool
  if @undo_steps.undo(edit restored) { restore(restored) }
  @dragged = none
}

pub fn redo_step() {
  var restored = copy @pool
  if @undo_steps.redo(edit restored) { restore(restored) }
  @dragged = none
}

// If another tab has saved a pool that this one hasn't yet heard of, that pool stays.
fn restore(restored: Pool) {
  shown = copy @pool
  _ = @store.change(saved => if is_same_pool(saved, shown) { saved = restored })
}

fn forget_undo_steps() {
  @undo_steps.clear()
  @dragged = none
}
