// What the pool's claims mean by putting a record in, and by removing one.
import ./units { Id }

// The record is in its old place, or last if it's new, and the others are as they were.
pub spec fn is_put<T>(before: Map<Id, T>, after: Map<Id, T>, id: Id, record: T) -> Bool {
  identical(after.get(id), some(record))
    and after.keys() == (if before.has(id) { before.keys() } else { before.keys() + [id] })
    and every other, kept in before { other == id or identical(after.get(other), some(kept)) }
}

// The record has gone, and the others are as they were, in the same order.
pub spec fn is_removed<T>(before: Map<Id, T>, after: Map<Id, T>, id: Id) -> Bool {
  identical(after.entry_list(), before.entry_list().filter(entry => entry.key != id))
}
