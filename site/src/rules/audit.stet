// What a change should do to the books, in plain numbers. `Hospital.apply` is proved to do just
// this. It doesn't use the ledger's arithmetic, so it can't share a slip in that. For the same
// reason it writes out README.md's limits, such as 3000, and doesn't use the code's constants.
import ./books { Books, Cart, CartNumber, Count }
import ./hospital { Change, Handover, Hospital, Ward }
import ./journal { Entry }
import ./ledger { Shortfalls }
import ./linen { Counts, Item }
import ./places { Place, WardId }
import ./timetable { RoundTime, Timetable }

// A count that's taken at a place, beside what the books say is there.
spec data Check { place: Place, expected: Counts, count: Count }

// A cart that leaves the store is packed to its count, so that count isn't a check.
spec fn check_in(books: Books, change: Change) -> Check? {
  match change {
    :count_shelf(count) => Check { place: :store, expected: books.shelf, count }
    :hand_over(handover) => {
      cart = books.carts.get(handover.cart) else return none
      if cart.place is :store { return none }
      Check { place: cart.place, expected: cart.load, count: handover.count }
    }
    else => none
  }
}

// This is negative for a count that's short.
spec fn surplus(books: Books, change: Change, item: Item) -> Int {
  check = check_in(books, change) else return 0
  check.count.pieces.get(item) - check.expected.get(item)
}

pub spec fn lost_at(place: Place, books: Books, change: Change, item: Item) -> Int {
  if check_in(books, change)?.place != place { return 0 }
  max(0, -surplus(books, change, item))
}

// What a cart has been short by since it left the store, less what has been found on it.
spec fn shortfalls_of(hospital: Hospital, number: CartNumber) -> Shortfalls {
  cart = hospital.books.carts.get(number) else return Shortfalls {}
  if cart.place is :store | :ward(_) | :repair(:store) { return Shortfalls {} }
  cart.shortfalls else hospital.journal.shortfalls_of(number)
}

// How much of that is charged to one place.
spec fn blamed(place: Place, own: Shortfalls, item: Item) -> Int {
  match place {
    :pickup => own.at_pickup.get(item)
    :ward(id) if own.ward == id => own.on_ward.get(item)
    else => 0
  }
}

// A find on a cart clears soiled pickup before the ward, and the rest goes to the place it leaves.
pub spec fn share(place: Place, finder: Place, found: Int, own: Shortfalls, item: Item) -> Int {
  on_ward = if own.ward is none { 0 } else { own.on_ward.get(item) }
  past_pickup = max(0, found - own.at_pickup.get(item))
  cancelled = min(if place is :pickup { found } else { past_pickup }, blamed(place, own, item))
  if place == finder { cancelled + max(0, past_pickup - on_ward) } else { cancelled }
}

pub spec fn found_at(place: Place, hospital: Hospital, change: Change, item: Item) -> Int {
  books = hospital.books
  check = check_in(books, change) else return 0
  found = min(max(0, surplus(books, change, item)), books.ledger.missing.get(item))
  own = if change is :hand_over(handover) {
    shortfalls_of(hospital, handover.cart)
  } else {
    Shortfalls {}
  }

  share(place, check.place, found, own, item)
}

// A place's blame starts as what the cart was short by there. It falls by each piece that's
// credited to it, never below nothing, and ends when the cart is put away.
pub spec fn cancels_once(before: Hospital, after: Hospital, handover: Handover) -> Bool {
  opaque

  every place: Place {
    every item: Item {
      (earlier, later) = (before.books.ledger.tally(place), after.books.ledger.tally(place))
      left = if before.books.place_of(handover.cart) == place {
        later.lost.get(item) - earlier.lost.get(item)
      } else {
        credited = later.found.get(item) - earlier.found.get(item)
        blamed(place, shortfalls_of(before, handover.cart), item) - credited
      }

      kept = blamed(place, shortfalls_of(after, handover.cart), item)
      left >= 0 and kept == if handover.to is :store { 0 } else { left }
    }
  }
}

// A surplus that missing linen can't explain only goes into service as far as it was accepted.
pub spec fn put_into_service(books: Books, change: Change, item: Item) -> Int {
  if change is :put_into_service(pieces) { return pieces.get(item) }
  check = check_in(books, change) else return 0
  unexplained = max(0, surplus(books, change, item) - books.ledger.missing.get(item))
  min(unexplained, check.count.accepted.get(item))
}

pub spec fn worn_out(change: Change, item: Item) -> Int {
  if change is :write_off(pieces) { pieces.get(item) } else { 0 }
}

// This is for any change but a handover.
pub spec fn cart_after(books: Books, change: Change, now: Moment, number: CartNumber) -> Cart? {
  if change is :add_cart and number == books.next_number {
    return Cart { place: :store, load: Counts {}, since: now }
  }

  cart = books.carts.get(number) else return none
  if change == :retire_cart(number) { return none }
  if change is :send_for_repair(named) | :return_from_repair(named) and named == number {
    return Cart { ..cart, place: try across_repair(cart.place), since: now }
  }

  if change == :unload_cart(number) { Cart { ..cart, load: Counts {} } } else { cart }
}

// Where a cart is once it has gone for repair without a count, or has come back.
spec fn across_repair(place: Place) -> Place? {
  match place {
    :store => :repair(:store)
    :repair(:store) => :store
    :pickup => :repair(:pickup)
    :repair(:pickup) => :pickup
    :washing => :repair(:washing)
    :repair(:washing) => :washing
    :ward(_) => none
  }
}

// This is none for a change that turns on a ward's name, whose rules are only tested.
pub spec fn is_allowed(hospital: Hospital, change: Change) -> Bool? {
  books = hospital.books
  match change {
    :hand_over(handover) => is_sound(hospital, handover)
    :add_ward(_, _) | :edit_ward(_, _, _) => none
    :close_ward(id) => hospital.wards.get(id)?.is_closed == false
      and every _, cart in books.carts { cart.place != :ward(id) }
    :count_ward(id, clean) => hospital.wards.get(id)?.is_closed == false and is_countable(clean)
    :add_cart => true
    :unload_cart(number) | :retire_cart(number) => books.carts.get(number)?.place is some(:store)
    :send_for_repair(number) => books.carts.get(number)?.place is some(:store | :pickup | :washing)
    :return_from_repair(number) => books.carts.get(number)?.place is some(:repair(_))
    :set_full_load(load) => is_countable(load) and load.sheets > 0 and load.towels > 0
    :put_into_service(pieces) => is_countable(pieces)
    :write_off(pieces) => is_countable(pieces)
      and every item: Item { pieces.get(item) <= books.shelf.get(item) }
    :count_shelf(count) => is_countable(count.pieces) and every item: Item {
      surplus(books, change, item) <= books.ledger.missing.get(item) + count.accepted.get(item)
    }
    :add_round_time(time) =>
      hospital.timetable.times.size < 12 and not hospital.timetable.times.has(time)
    :remove_round_time(time) => hospital.timetable.times.has(time)
    :set_margin(hours) => 0 <= hours <= 24
  }
}

spec fn is_countable(pieces: Counts) -> Bool { max(pieces.sheets, pieces.towels) < 1_000_000 }

// A handover is sound if it takes a cart to its next stop, with a count that can be explained.
spec fn is_sound(hospital: Hospital, handover: Handover) -> Bool {
  cart = hospital.books.carts.get(handover.cart) else return false
  is_next_stop = match cart.place {
    :store => handover.to is :ward(id) and hospital.wards.get(id)?.is_closed == false
    :ward(_) => handover.to is :pickup | :repair(:pickup)
    :pickup => handover.to is :washing
    :washing => handover.to is :store
    :repair(_) => false
  }

  is_next_stop and every item: Item {
    handover.unused.get(item) <= handover.count.pieces.get(item) < 1_000_000
      and is_explained(hospital.books, cart, handover.count, item)
  }
}

spec fn is_explained(books: Books, cart: Cart, count: Count, item: Item) -> Bool {
  extra = count.pieces.get(item) - cart.load.get(item)
  if cart.place is :store { return extra <= books.shelf.get(item) }
  extra <= books.ledger.missing.get(item) + count.accepted.get(item)
}

// A change adds one entry, unless it's to a ward's details, the full load or the timetable, and
// keeps the others that there's room for.
pub spec fn keeps_history(before: [Entry], after: [Entry], change: Change) -> Bool {
  if is_setting(change) { return after == before }
  dropped = if before.size < 3000 { 0 } else { 1 }
  after.last() is some(added) and after == before[dropped..] + [added]
}

spec fn is_setting(change: Change) -> Bool {
  change is :add_ward(_, _) | :edit_ward(_, _, _) | :close_ward(_) | :set_full_load(_)
    or change is :add_round_time(_) | :remove_round_time(_) | :set_margin(_)
}

// This covers the changes, and the parts of them, that the forecasts and the timing read.
pub spec fn is_recorded(latest: Entry?, books: Books, change: Change, now: Moment) -> Bool {
  match change {
    :count_ward(ward, clean) => latest == Entry { at: now, event: :ward_counted(ward, clean) }
    :hand_over(handover) => {
      cart = books.carts.get(handover.cart) else return false
      some(Entry { at, event: :moved(move) }) = latest else return false
      (at, move.cart, move.to) == (now, handover.cart, handover.to)
        and (move.from, move.since, move.expected) == (cart.place, cart.since, cart.load)
        and (move.counted, move.unused) == (handover.count.pieces, handover.unused)
    }
    :send_for_repair(number) => books.place_of(number) is some(from)
      and latest == Entry { at: now, event: :sent_for_repair(number, from) }
    :return_from_repair(number) => books.place_of(number) is some(from)
      and across_repair(from) is some(to)
      and latest == Entry { at: now, event: :repaired(number, to) }
    else => is_setting(change) or latest?.event is not some(:moved(_) | :ward_counted(_, _))
  }
}

// Whether a ward needs a count once the change is made.
pub spec fn needs_count(before: Hospital, change: Change, ward: WardId) -> Bool {
  match change {
    :hand_over(handover) if before.books.place_of(handover.cart) == :ward(ward) => true
    :count_ward(counted, _) if counted == ward => false
    else => before.journal.needs_count(ward)
  }
}

// This leaves out a ward's name, which no rule goes by.
pub spec fn sets_ward(
  before: Map<WardId, Ward>,
  after: Map<WardId, Ward>,
  change: Change,
  now: Moment,
) -> Bool {
  match change {
    :add_ward(_, guess) => after.size == before.size + 1 and every id, ward in after {
      before.has(id) or (ward.guess, ward.opened, ward.is_closed) == (guess, now, false)
    }
    :edit_ward(id, _, guess) =>
      after.get(id)?.guess == guess and after.get(id)?.opened == before.get(id)?.opened
    :close_ward(id) => after.get(id)?.is_closed == true
    else => after.size == before.size
  }
}

pub spec fn sets_timetable(before: Timetable, after: Timetable, change: Change) -> Bool {
  margin = if change is :set_margin(hours) { hours } else { before.margin_hours }
  after.margin_hours == margin and every time: RoundTime {
    after.times.has(time)
      == (change == :add_round_time(time)
        or (before.times.has(time) and change != :remove_round_time(time)))
  }
}
