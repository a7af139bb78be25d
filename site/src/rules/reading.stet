// Reads a pool from a file or from the browser. Either may have been edited by hand, or saved by an
// earlier version. A file can be corrected and opened again, but refusing the browser's pool would
// lose it, so that's let off more.
//
//     The text has                                            A file is   The browser's pool is
//     a field that the page doesn't know                      refused     read without it
//     names that clash only by inner spaces or unseen marks   mended      mended
//     any other names that clash                              refused     mended
//     no note of which ships have returned                    mended      mended
//     a fault in its history                                  refused     refused
//     anything else that a Pool can't have                    refused     refused
import json { Json }
import ./audit { HistoryFault, first_history_fault }
import ./books { ClosedPeriod }
import ./mending { Clash, Named, could_have_returned, first_edited_clash, mend }
import ./pool { Pool }
import ./service { Period }
import ./units { Id, Name }
import ./unknown_fields { first_unknown_field }

// Why a text is refused. The reasons are looked for in this order.
pub type Fault = unknown_field(Text) | clash(Clash) | history(HistoryFault) | not_a_pool

pub fn read_file(text: Str) -> Pool fails Fault {
  parsed: json.Doc? = json.parse(text) catch _ { none }
  if parsed is some(document) and first_unknown_field(document) is some(name) {
    fail Fault.unknown_field(name)
  }

  if first_edited_clash(text) is some(clash) { fail Fault.clash(clash) }
  pool = read_pool(text)

  // Decoding passes over an unknown field that's repeated, but parsing doesn't.
  if parsed is none { fail Fault.not_a_pool }
  pool
}

pub fn read_stored(text: Str) -> Pool? {
  read_pool(text) catch _ { none }
}

// Just what `audit` looks at, which can still be decoded from a text that breaks Pool's claims.
data History is Json {
  ships: Map<Id, Named>,
  period: Period,
  returned: List<Id>? = none,
  closed: List<ClosedPeriod> = [],
}

fn read_pool(text: Str) -> Pool fails Fault {
  // Nearly every text is a pool as it stands, and is decoded only once.
  if json.try_decode<Pool>(text) is some(pool) {
    fleet = Map<Id, Name>.of(pool.ships.values(), ship => (ship.id, ship.name))
    audit(fleet, pool.returned, pool.closed, pool.period)
    return pool
  }

  history = json.try_decode<History>(text) else fail Fault.not_a_pool
  returned = history.returned else could_have_returned(history.ships.keys(), history.closed)
  fleet = Map<Id, Name>.of(history.ships.keys(), id => (id, history.ships[id].name))
  audit(fleet, returned, history.closed, history.period)
  mended = mend(text, returned) else fail Fault.not_a_pool
  json.try_decode<Pool>(mended) else fail Fault.not_a_pool
}

fn audit(fleet: Map<Id, Name>, returned: [Id], history: [ClosedPeriod], open: Period) fails Fault {
  if first_history_fault(fleet, returned, history, open) is some(fault) {
    fail Fault.history(fault)
  }
}
