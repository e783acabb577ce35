// Where every cart and every piece of linen is. No other file can move either.
import json { Json }
import ./ledger { Difference, Ledger, Shortfalls, Tally }
import ./linen { Counts, Item }
import ./places { Place, Reentry }
import ./refusal { Refusal }

pub type CartNumber = Int

// `load` is what the cart held at its last count, and `since` is when it reached its place. It
// only has `shortfalls` on its way back from a ward.
pub data Cart is Json {
  place: Place,
  load: Counts,
  since: Moment,
  circuits: Int = 0,
  shortfalls: Shortfalls? = none,
}

pub fn Cart.is_on_way_back(self) -> Bool {
  @place is :pickup | :washing | :repair(:pickup | :washing)
}

// `shelf` is the clean linen in the store that isn't on a cart.
pub type Books {
  pub readonly carts: Map<CartNumber, Cart> = Map(),
  pub readonly shelf: Counts = Counts {},
  pub readonly ledger: Ledger = Ledger(),
  pub readonly next_number: CartNumber = 1,
}
  // Rule 2. For each item, the pieces in the loop plus the losses are those put into service.
  claim @shelf.sheets
      + @carts.values().sum(cart => cart.load.sheets)
      + @ledger.missing.sheets
      + @ledger.worn_out.sheets
    == @ledger.put_into_service.sheets
  claim @shelf.towels
      + @carts.values().sum(cart => cart.load.towels)
      + @ledger.missing.towels
      + @ledger.worn_out.towels
    == @ledger.put_into_service.towels
  // A number is never used again, so a new cart can't be mistaken for an old one.
  claim every number, _ in @carts { number < @next_number }

pub Books is Json

pub fn Books.new() -> Books { Books {} }

pub fn Books.place_of(self, number: CartNumber) -> Place? { @carts.get(number)?.place }

pub fn Books.carts_in_repair(self) -> Int { @carts.count((_, cart) => cart.place is :repair(_)) }

pub fn Books.carts_in_use(self) -> Int { @carts.size - @carts_in_repair() }

// This adds up the carts and the shelf, and doesn't look at the ledger.
pub fn Books.in_loop(self) -> Counts {
  claim every item: Item {
    result.get(item) + @ledger.missing.get(item) + @ledger.worn_out.get(item)
      == @ledger.put_into_service.get(item)
  }

  carts = @carts.values()
  @shelf.plus(Counts(carts.sum(cart => cart.load.sheets), carts.sum(cart => cart.load.towels)))
}

// A new cart is clean and empty.
pub fn Books.add_cart(edit self, now: Moment) -> CartNumber {
  number = @next_number
  @carts[number] = Cart { place: :store, load: Counts {}, since: now }
  @next_number += 1
  number
}

// Only a clean cart can be unloaded, so nothing soiled reaches the shelf.
pub fn Books.unload(edit self, number: CartNumber) -> Counts {
  claim succeeds == (old @place_of(number) == some(Place.store))

  cart = @carts.get(number) else fail Refusal.no_such_cart
  if cart.place is not :store { fail Refusal.not_in_store }
  @shelf = @shelf.plus(cart.load)
  @carts[number] = Cart { ..cart, load: Counts {} }
  cart.load
}

// Returns the linen that was on the cart, which goes on the shelf.
pub fn Books.retire(edit self, number: CartNumber) -> Counts {
  unloaded = @unload(number)
  _ = @carts.swap_remove(number)
  unloaded
}

// Returns the place that the cart left. It will come back there, and so skips no stage or count.
// One on a ward has to be counted, so it goes by `hand_over`.
pub fn Books.send_for_repair(edit self, number: CartNumber, now: Moment) -> Place {
  cart = @carts.get(number) else fail Refusal.no_such_cart
  back_to: Reentry = match cart.place {
    :store => :store
    :pickup => :pickup
    :washing => :washing
    :ward(_) => fail Refusal.count_needed
    :repair(_) => fail Refusal.in_repair
  }

  @carts[number] = Cart { ..cart, place: :repair(back_to), since: now }
  cart.place
}

// Returns the place where the cart rejoins the loop.
pub fn Books.return_from_repair(edit self, number: CartNumber, now: Moment) -> Place {
  cart = @carts.get(number) else fail Refusal.no_such_cart
  :repair(back_to) = cart.place else fail Refusal.not_in_repair
  @carts[number] = Cart { ..cart, place: back_to.place(), since: now }
  back_to.place()
}

pub fn Books.put_into_service(edit self, pieces: Counts) {
  @ledger.add_new(pieces)
  @shelf = @shelf.plus(pieces)
}

pub fn Books.write_off(edit self, pieces: Counts) {
  if not @shelf.covers(pieces) { fail Refusal.not_enough_linen(pieces.beyond(@shelf)) }
  @ledger.add_worn_out(pieces)
  @shelf = @shelf.beyond(pieces)
}

// A count of more linen than can be explained is likely a slip, so that much has to be `accepted`.
pub data Count { pieces: Counts, accepted: Counts = Counts {} }

fn Books.check(self, expected: Counts, count: Count) {
  unknown = @ledger.compare(expected, count.pieces).unknown
  if not count.accepted.covers(unknown) { fail Refusal.unknown_linen(unknown) }
}

pub fn Books.count_shelf(edit self, count: Count) -> Difference {
  @check(@shelf, count)
  difference = @ledger.reconcile(:store, @shelf, count.pieces)
  @shelf = count.pieces
  difference
}

// Moves a cart on by one stage. One that leaves the store is packed to its count from the shelf.
// Anywhere else, what the count is short by is recorded as lost at the place that it leaves.
// `recalled` stands in for the shortfalls of a cart that was saved without them.
pub fn Books.hand_over(
  edit self,
  number: CartNumber,
  to: Place,
  count: Count,
  now: Moment,
  recalled: Shortfalls = Shortfalls {},
) -> Difference {
  claim if fails { identical(self, old self) }
  claim if succeeds {
    @place_of(number) == to and @carts.get(number)?.load == count.pieces
  }

  claim every item: Item {
    0
      <= @ledger.put_into_service.get(item) - old @ledger.put_into_service.get(item)
      <= count.accepted.get(item)
  }

  // No place is blamed for linen that went missing at another.
  claim every place: Place {
    old @place_of(number) == place
      or @ledger.tally(place)
        == Tally { ..old @ledger.tally(place), found: @ledger.tally(place).found }
  }

  // Outside the store, every piece that a count is short by is charged to the place that's left.
  claim if succeeds and old @carts.get(number) is some(before) and before.place is not :store {
    every item: Item {
      @ledger.tally(before.place).lost.get(item) - (old @ledger).tally(before.place).lost.get(item)
        == max(0, before.load.get(item) - count.pieces.get(item))
    }
  }

  // A cart is never stuck: it can go on with all that it had, or with less.
  claim if old @carts.get(number) is some(before) {
    if before.place.leads_to(to) and before.load.covers(count.pieces) { succeeds }
  }

  cart = @carts.get(number) else fail Refusal.no_such_cart
  if not cart.place.leads_to(to) { fail Refusal.out_of_turn(cart.place, to) }

  shortfalls = if cart.is_on_way_back() { cart.shortfalls else recalled } else { Shortfalls {} }
  var difference = Difference {}
  if cart.place is :store {
    available = @shelf.plus(cart.load)
    if not available.covers(count.pieces) {
      fail Refusal.not_enough_linen(count.pieces.beyond(available))
    }

    @shelf = available.beyond(count.pieces)
    @ledger.add_handled(:store, count.pieces)
  } else {
    @check(cart.load, count)
    difference = @ledger.reconcile(cart.place, cart.load, count.pieces, shortfalls: shortfalls)
    @ledger.add_handled(cart.place, cart.load)
  }

  circuits = if to is :store { cart.circuits + 1 } else { cart.circuits }
  @carts[number] = Cart {
    place: to,
    load: count.pieces,
    since: now,
    circuits,
    shortfalls: shortfalls.after(cart.place, difference),
  }

  difference
}
