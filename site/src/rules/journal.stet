// A record of what has happened to the carts and the linen, which the forecasts learn from.
import json { Json }
import ./books { CartNumber }
import ./ledger { Difference, Shortfalls }
import ./linen { Counts, Item }
import ./places { Place, WardId }

// A browser gives a page about 5 MB, so older entries are dropped. The ledger keeps their totals.
// Claims write this number out on purpose, so that a slip here fails their proof.
pub const max_entries = 3000

// A finished handover. The cart had been at `from` since `since`, and arrived there with
// `expected`. Of the pieces that were `counted` off a ward, `unused` were still clean.
pub data Move {
  cart: CartNumber,
  from: Place,
  to: Place,
  since: Moment,
  expected: Counts,
  counted: Counts,
  unused: Counts,
  difference: Difference,
}

// This is for a collection. It's true if none is unused of an item that the cart brought.
pub fn Move.is_used_up(self) -> Bool {
  Item.all.any(item => @expected.get(item) > 0 and @unused.get(item) == 0)
}

pub type Event =
  | moved(Move)
  | ward_counted(ward: WardId, clean: Counts)
  | shelf_counted(counted: Counts, difference: Difference)
  | put_into_service(Counts)
  | wrote_off(Counts)
  | cart_added(CartNumber)
  | cart_unloaded(cart: CartNumber, load: Counts)
  | cart_retired(cart: CartNumber, load: Counts)
  | sent_for_repair(cart: CartNumber, from: Place)
  | repaired(cart: CartNumber, to: Place)

pub data Entry { at: Moment, event: Event }

// What's kept of a circuit that hasn't ended. One that has had a repair won't be timed.
pub type Unfinished = began(ward: WardId, at: Moment) | had_repair

// The oldest entry comes first. `uncounted` has the wards that the dropped entries left in need of
// a count, and `unfinished` has the circuits that they left under way.
pub type Journal {
  pub readonly entries: List<Entry> = [],
  uncounted: Set<WardId> = Set(),
  pub readonly unfinished: Map<CartNumber, Unfinished> = Map(),
}

pub Journal is Json

pub fn Journal.new() -> Journal { Journal {} }

pub fn Journal.add(edit self, at: Moment, event: Event) {
  // Only the oldest entry is ever dropped, and only from a journal that has 3,000.
  spec dropped = if old @entries.size < 3000 { 0 } else { 1 }
  claim @entries == (old @entries)[dropped..] + [Entry { at, event }]

  // Only a collection and a count change whether a ward needs one, however full the journal is.
  claim every ward: WardId {
    @needs_count(ward)
      == (event.collected_from() == ward
        or (old @needs_count(ward) and not (event is :ward_counted(id, _) and id == ward)))
  }

  if @entries.size >= max_entries {
    oldest = @entries.remove(0)
    if oldest.event.count_need() is some(CountNeed { ward, is_needed }) {
      if is_needed { @uncounted.add(ward) } else { _ = @uncounted.swap_remove(ward) }
    }

    _ = follow_circuit(edit @unfinished, oldest)
  }

  @entries.push(Entry { at, event })
}

// Brings the circuits that are under way up to date with one more entry, and returns the one that
// it ends. A circuit is timed if it ends as `began`. One whose start an earlier version dropped
// isn't in `unfinished`, and ends as none.
pub fn follow_circuit(edit unfinished: Map<CartNumber, Unfinished>, entry: Entry) -> Unfinished? {
  match entry.event {
    :moved(move) => match move.to {
      :ward(ward) => unfinished[move.cart] = :began(ward, entry.at)
      :repair(_) => unfinished[move.cart] = :had_repair
      :store => return unfinished.swap_remove(move.cart)
      :pickup | :washing => {}
    }
    // A repair of a clean cart falls between two circuits.
    :sent_for_repair(cart, place) | :repaired(cart, place) if place is not :store =>
      unfinished[cart] = :had_repair
    else => {}
  }

  none
}

// A cart that goes from a ward to repair is collected too.
fn Event.collected_from(self) -> WardId? {
  :moved(move) = self else return none
  :ward(ward) = move.from else return none
  ward
}

// Whether an event leaves a ward in need of a count.
data CountNeed { ward: WardId, is_needed: Bool }

// A collected cart can't show which other linen its ward took, or how much more it needed. So a
// collection starts the need, and only the ward's own count ends it.
fn Event.count_need(self) -> CountNeed? {
  if self is :ward_counted(ward, _) { return CountNeed { ward, is_needed: false } }
  CountNeed { ward: try @collected_from(), is_needed: true }
}

pub fn Journal.needs_count(self, ward: WardId) -> Bool {
  latest = @entries.last_where(entry => entry.event.count_need()?.ward == ward)
  latest?.event.count_need()?.is_needed else @uncounted.has(ward)
}

pub fn Journal.latest_collection(self, ward: WardId) -> Move? {
  latest = try @entries.last_where(entry => entry.event.collected_from() == ward)
  if latest.event is :moved(move) { move } else { none }
}

// An earlier version of the page saved a cart's shortfalls nowhere but here.
pub fn Journal.shortfalls_of(self, cart: CartNumber) -> Shortfalls {
  var shortfalls = Shortfalls {}
  for entry in @entries {
    if entry.event is :moved(move) and move.cart == cart {
      shortfalls = shortfalls.after(move.from, move.difference) else Shortfalls {}
    }
  }

  shortfalls
}

test "a full journal drops its oldest entry" {
  var journal = Journal()
  for number in 0..=max_entries { journal.add(Moment.epoch(), :cart_added(number)) }
  expect journal.entries.size == max_entries
  expect journal.entries[0].event == :cart_added(1)
}
