// What has been put into service, and what has been lost and where.
import json { Json }
import ./audit
import ./linen { Counts, Item }
import ./places { Place, WardId }

// One place's running totals. `handled` is all that has passed through it.
pub data Tally is Json {
  handled: Counts = Counts {},
  lost: Counts = Counts {},
  found: Counts = Counts {},
}

// This is negative for a place that turns up linen which was lost elsewhere.
pub fn Tally.missing(self, item: Item) -> Int { @lost.get(item) - @found.get(item) }

// How a count differs from what was expected. A surplus is `found` as far as missing linen can
// explain it, and the rest is `unknown` to the ledger.
pub data Difference is Json {
  lost: Counts = Counts {},
  found: Counts = Counts {},
  unknown: Counts = Counts {},
}

// What one cart has been short by since it left the store, and hasn't turned up on it. A shortfall
// in washing isn't kept, since the cart isn't checked again before it next leaves the store.
pub data Shortfalls is Json {
  ward: WardId? = none,
  on_ward: Counts = Counts {},
  at_pickup: Counts = Counts {},
}

// What the cart takes to its next stop, once it has been counted out of `place`.
pub fn Shortfalls.after(self, place: Place, difference: Difference) -> Shortfalls? {
  match place {
    :ward(ward) => Shortfalls { ward, on_ward: difference.lost }
    :pickup => Shortfalls {
      ward: @ward,
      on_ward: @on_ward.beyond(difference.found.beyond(@at_pickup)),
      at_pickup: difference.lost,
    }
    :washing | :store | :repair(_) => none
  }
}

// `missing` is all that has been lost anywhere, and not found since.
pub type Ledger {
  pub readonly put_into_service: Counts = Counts {},
  pub readonly worn_out: Counts = Counts {},
  pub readonly missing: Counts = Counts {},
  pub readonly tallies: Map<Place, Tally> = Map(),
}
  // Every missing piece is charged to a place.
  claim @tallies.values().sum(tally => tally.missing(:sheets)) == @missing.sheets
  claim @tallies.values().sum(tally => tally.missing(:towels)) == @missing.towels

pub Ledger is Json

pub fn Ledger.new() -> Ledger { Ledger {} }

pub fn Ledger.losses(self) -> Counts {
  claim result.sheets == @missing.sheets + @worn_out.sheets
  claim result.towels == @missing.towels + @worn_out.towels

  @missing.plus(@worn_out)
}

pub fn Ledger.tally(self, place: Place) -> Tally { @tallies.get(place) else Tally {} }

pub data Leak { place: Place, tally: Tally }

pub fn Leak.pieces(self) -> Int { @tally.missing(:sheets) + @tally.missing(:towels) }

pub fn Ledger.leaks(self) -> List<Leak> { @tallies.map((place, tally) => Leak { place, tally }) }

// This is none if nothing is missing.
pub fn Ledger.worst_place(self) -> Place? {
  if @missing.is_empty() { none } else { @leaks().max_by(leak => leak.pieces())?.place }
}

pub fn Ledger.compare(self, expected: Counts, counted: Counts) -> Difference {
  surplus = counted.beyond(expected)
  Difference {
    lost: expected.beyond(counted),
    found: surplus.at_most(@missing),
    unknown: surplus.beyond(@missing),
  }
}

// Records a count that was taken at `place`. Any unknown pieces are put into service. What's found
// on a cart cancels its own `shortfalls`, latest first, and the rest is credited to `place`.
pub fn Ledger.reconcile(
  edit self,
  place: Place,
  expected: Counts,
  counted: Counts,
  shortfalls: Shortfalls = Shortfalls {},
) -> Difference {
  claim result == old @compare(expected, counted)
  claim every item: Item {
    @missing.get(item) == old @missing.get(item) + result.lost.get(item) - result.found.get(item)
      and @put_into_service.get(item) == old @put_into_service.get(item) + result.unknown.get(item)
      and @worn_out == old @worn_out
  }

  claim every other: Place {
    every item: Item {
      (before, after) = (old @tally(other), @tally(other))
      charged = if other == place { result.lost.get(item) } else { 0 }
      credited = audit.share(other, place, result.found.get(item), shortfalls, item)
      after.handled == before.handled
        and after.lost.get(item) == before.lost.get(item) + charged
        and after.found.get(item) == before.found.get(item) + credited
    }
  }

  difference = @compare(expected, counted)
  var rest = difference.found
  @credit(:pickup, rest.at_most(shortfalls.at_pickup))
  rest = rest.beyond(shortfalls.at_pickup)
  if shortfalls.ward is some(ward) {
    @credit(:ward(ward), rest.at_most(shortfalls.on_ward))
    rest = rest.beyond(shortfalls.on_ward)
  }

  @credit(place, rest)
  @charge(place, difference.lost)
  @put_into_service = @put_into_service.plus(difference.unknown)
  difference
}

fn Ledger.charge(edit self, place: Place, lost: Counts) {
  tally = @tally(place)
  @tallies[place] = Tally { ..tally, lost: tally.lost.plus(lost) }
  @missing = @missing.plus(lost)
}

fn Ledger.credit(edit self, place: Place, found: Counts) {
  proved require @missing.covers(found)

  // A place that nothing has passed through has no tally to show.
  if found.is_empty() { return }
  tally = @tally(place)
  @tallies[place] = Tally { ..tally, found: tally.found.plus(found) }
  @missing = @missing.beyond(found)
}

pub fn Ledger.add_handled(edit self, place: Place, pieces: Counts) {
  tally = @tally(place)
  @tallies[place] = Tally { ..tally, handled: tally.handled.plus(pieces) }
}

pub fn Ledger.add_new(edit self, pieces: Counts) {
  @put_into_service = @put_into_service.plus(pieces)
}

pub fn Ledger.add_worn_out(edit self, pieces: Counts) { @worn_out = @worn_out.plus(pieces) }

test "a surplus is found linen while any is missing, and new linen after that" {
  var ledger = Ledger()
  expect ledger.reconcile(:ward(1), Counts(10, 10), Counts(7, 9))
    == Difference { lost: Counts(3, 1) }
  expect ledger.reconcile(:washing, Counts(7, 9), Counts(9, 14))
    == Difference { found: Counts(2, 1), unknown: Counts(0, 4) }
  expect ledger.missing == Counts(1, 0)
  expect ledger.put_into_service == Counts(0, 4)
  expect ledger.tally(:ward(1)).missing(:sheets) == 3
  expect ledger.tally(:washing).missing(:sheets) == -2
}

test "the worst place goes by what's still missing, and not by what was found or worn out" {
  var ledger = Ledger()
  ledger.add_worn_out(Counts(5, 5))
  _ = ledger.reconcile(:washing, Counts(10, 10), Counts(1, 10))
  _ = ledger.reconcile(:washing, Counts(1, 10), Counts(10, 10))
  expect ledger.worst_place() is none
  _ = ledger.reconcile(:pickup, Counts(10, 10), Counts(10, 9))
  expect ledger.worst_place() == Place.pickup
}
