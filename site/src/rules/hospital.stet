// A hospital's wards, books and journal, and every change that can be made to them.
import json { Json }
import unicode
import ./audit
import ./books { Books, CartNumber, Count }
import ./hygiene
import ./journal { Journal, Move }
import ./ledger { Shortfalls }
import ./linen { Counts, Item }
import ./places { Place, WardId }
import ./refusal { Refusal }
import ./timetable { RoundTime, Timetable }

// `guess` is what the ward is thought to use in a day, until its counts say otherwise. A closed
// ward is kept so that its losses still have a name.
pub data Ward { name: Text, guess: Counts, opened: Moment, is_closed: Bool = false }

// `unused` only matters for a cart that's leaving a ward.
pub data Handover { cart: CartNumber, to: Place, count: Count, unused: Counts = Counts {} }

pub type Change =
  | hand_over(Handover)
  | add_ward(name: Text, guess: Counts)
  | edit_ward(ward: WardId, name: Text, guess: Counts)
  | close_ward(WardId)
  | count_ward(ward: WardId, clean: Counts)
  | add_cart
  | unload_cart(CartNumber)
  | retire_cart(CartNumber)
  | send_for_repair(CartNumber)
  | return_from_repair(CartNumber)
  | set_full_load(Counts)
  | put_into_service(Counts)
  | write_off(Counts)
  | count_shelf(Count)
  | add_round_time(RoundTime)
  | remove_round_time(RoundTime)
  | set_margin(hours: Int)

// A larger count is surely a slip of the finger, and a huge one would overflow the totals.
pub const max_count = 999_999

fn Change.pieces(self) -> Counts {
  match self {
    :hand_over(handover) => handover.count.pieces
    :count_shelf(count) => count.pieces
    :add_ward(_, pieces) | :edit_ward(_, _, pieces) | :count_ward(_, pieces) => pieces
    :set_full_load(pieces) | :put_into_service(pieces) | :write_off(pieces) => pieces
    :close_ward(_) | :add_cart | :unload_cart(_) | :retire_cart(_) => Counts {}
    :send_for_repair(_) | :return_from_repair(_) => Counts {}
    :add_round_time(_) | :remove_round_time(_) | :set_margin(_) => Counts {}
  }
}

// Only the timetable has a default, which older saves need. If they all had one, any JSON file
// would be read as an empty hospital.
pub type Hospital {
  pub readonly wards: Map<WardId, Ward>,
  pub readonly books: Books,
  pub readonly journal: Journal,
  pub readonly full_load: Counts,
  pub readonly timetable: Timetable = Timetable(),
}
  claim @full_load.sheets > 0 and @full_load.towels > 0
  // Rule 10. No cart is stranded on a ward that the board doesn't show.
  claim every _, cart in @books.carts {
    if cart.place is :ward(id) { is_open_in(@wards, id) }
  }
  // Rule 1. No soiled cart skips washing, in `apply` or in any method that's added beside it.
  claim every pub method {
    every cart: CartNumber {
      hygiene.is_hygienic_step(old @books.place_of(cart), @books.place_of(cart))
    }
  }

pub Hospital is Json

pub fn Hospital.new() -> Hospital {
  Hospital { wards: Map(), books: Books(), journal: Journal(), full_load: Counts(40, 60) }
}

fn is_open_in(wards: Map<WardId, Ward>, id: WardId) -> Bool {
  wards.get(id) is some(ward) and not ward.is_closed
}

pub fn Hospital.is_open(self, id: WardId) -> Bool { is_open_in(@wards, id) }

pub fn Hospital.open_wards(self) -> List<WardId> { @wards.keys().filter(id => @is_open(id)) }

pub fn Hospital.name_of(self, place: Place) -> Text {
  if place is :ward(id) and @wards.get(id) is some(ward) { ward.name } else { place.stage().label }
}

// The carts at a place, beginning with the one that has been there longest.
pub fn Hospital.carts_at(self, place: Place) -> List<CartNumber> {
  claim every number in result { @books.place_of(number) == place }
  claim every number, cart in @books.carts { cart.place != place or result.has(number) }
  claim every later in 0..result.size {
    every earlier in 0..later {
      @books.carts[result[earlier]].since <= @books.carts[result[later]].since
    }
  }

  @books.carts.keys()
    .filter(number => @books.place_of(number) == place)
    .sorted_by(number => (@books.carts[number].since, number))
}

// This is the only way to change a hospital. Its claims follow README.md's proved rules, and have
// their numbers. The plain statement of rule 1 is on Hospital, and that of rule 2 is on Books.
pub fn Hospital.apply(edit self, change: Change, now: Moment) {
  spec books = old @books

  // A refused change alters nothing, and so breaks no rule.
  claim if fails { identical(self, old self) }

  // Rule 1. A cart only becomes clean when it's counted out of washing, and so never by a repair.
  claim every number, cart in books.carts {
    if hygiene.is_clean(@books.place_of(number)) and not hygiene.is_clean(cart.place) {
      cart.place is :washing and change is :hand_over(_)
    }
  }

  // Rule 1. A cart arrives where it was sent with what was counted, and no other cart is touched.
  claim if succeeds and change is :hand_over(handover) {
    @books.carts.get(handover.cart) is some(cart)
      and (cart.place, cart.load, cart.since) == (handover.to, handover.count.pieces, now)
      and every other: CartNumber {
        other == handover.cart or @books.carts.get(other) == books.carts.get(other)
      }
  }

  // Rule 1. Nothing else but its own repair moves a cart, and only a clean one is added, emptied or
  // taken off the books. Rule 10 implies this, but only if audit.stet is right.
  claim if change is not :hand_over(_) {
    every number: CartNumber {
      @books.carts.get(number) == books.carts.get(number)
        or (change is :send_for_repair(named) | :return_from_repair(named) and named == number)
        or (books.place_of(number) is none | some(:store)
          and @books.place_of(number) is none | some(:store))
    }
  }

  // Rule 2. A place is charged with what its own count is short by, and credited with its share of
  // a find.
  claim if succeeds {
    every place: Place {
      every item: Item {
        @books.ledger.tally(place).lost.get(item) - books.ledger.tally(place).lost.get(item)
            == audit.lost_at(place, books, change, item)
          and @books.ledger.tally(place).found.get(item) - books.ledger.tally(place).found.get(item)
            == audit.found_at(place, old self, change, item)
      }
    }
  }

  // Rule 2. No shortfall is cancelled by more than its size, however many finds there are.
  claim if succeeds and change is :hand_over(handover) {
    audit.cancels_once(old self, self, handover)
  }

  // Rule 2. The books can't be made to balance by linen that nobody put into service or wrote off.
  claim if succeeds {
    every item: Item {
      @books.ledger.put_into_service.get(item) - books.ledger.put_into_service.get(item)
          == audit.put_into_service(books, change, item)
        and @books.ledger.worn_out.get(item) - books.ledger.worn_out.get(item)
          == audit.worn_out(change, item)
    }
  }

  // Rule 3. The forecasts learn from the journal, so it has each count once, just as it was given.
  claim if succeeds {
    audit.is_recorded(@journal.entries.last(), books, change, now)
      and audit.keeps_history(old @journal.entries, @journal.entries, change)
  }

  // Rule 7. A cart in repair stays as it is until it returns.
  claim every number, cart in books.carts {
    if cart.place is :repair(_) and change != :return_from_repair(number) {
      @books.carts.get(number) == cart
    }
  }

  // Rules 8 and 10. A repair changes only a cart's place and its wait. Adding, unloading or
  // retiring a cart does just that, to just that cart.
  claim if succeeds and change is not :hand_over(_) {
    every number: CartNumber {
      @books.carts.get(number) == audit.cart_after(books, change, now, number)
    }
  }

  // Rules 8 and 10. A change is accepted just when it's allowed, so the other rules aren't kept by
  // refusing everything.
  claim if audit.is_allowed(old self, change) is some(is_allowed) { succeeds == is_allowed }

  // Rule 9. However a cart leaves a ward, and whatever is on it, that ward then needs a count.
  claim every number, cart in books.carts {
    if cart.place is :ward(ward) and @books.place_of(number) != cart.place {
      @journal.needs_count(ward)
    }
  }

  // Rule 9. Only its own count ends that, and nothing but a collection starts it.
  claim if succeeds {
    every ward: WardId {
      @journal.needs_count(ward) == audit.needs_count(old self, change, ward)
    }
  }

  // Rule 10. The guesses and the full load are as they were given.
  claim if succeeds { audit.sets_ward(old @wards, @wards, change, now) }
  claim @full_load
    == if succeeds and change is :set_full_load(load) { load } else { old @full_load }

  // Rule 10. So are the round times and the margin, and no other change touches them.
  claim if succeeds { audit.sets_timetable(old @timetable, @timetable, change) }

  // Rule 10. A ward stays until it's removed, and no new one takes over its losses.
  claim every id, ward in old @wards {
    @wards.get(id) == ward
      or (change == :close_ward(id) and @wards.get(id) == Ward { ..ward, is_closed: true })
      or (change is :edit_ward(edited, _, _) and edited == id and @is_open(id))
  }

  if not Counts(max_count, max_count).covers(change.pieces()) { fail Refusal.count_too_large }
  match change {
    :hand_over(handover) => @hand_over(handover, now)
    :add_ward(name, guess) => @add_ward(name, guess, now)
    :edit_ward(id, name, guess) => @edit_ward(id, name, guess)
    :close_ward(id) => @close_ward(id)
    :count_ward(id, clean) => {
      if not @is_open(id) { fail Refusal.no_such_ward }
      @journal.add(now, :ward_counted(id, clean))
    }
    :add_cart => @journal.add(now, :cart_added(@books.add_cart(now)))
    :unload_cart(number) => @journal.add(now, :cart_unloaded(number, @books.unload(number)))
    :retire_cart(number) => @journal.add(now, :cart_retired(number, @books.retire(number)))
    :send_for_repair(number) =>
      @journal.add(now, :sent_for_repair(number, @books.send_for_repair(number, now)))
    :return_from_repair(number) =>
      @journal.add(now, :repaired(number, @books.return_from_repair(number, now)))
    :set_full_load(load) => {
      if not load.covers(Counts(1, 1)) { fail Refusal.empty_full_load }
      @full_load = load
    }
    :put_into_service(pieces) => {
      @books.put_into_service(pieces)
      @journal.add(now, :put_into_service(pieces))
    }
    :write_off(pieces) => {
      @books.write_off(pieces)
      @journal.add(now, :wrote_off(pieces))
    }
    :count_shelf(count) =>
      @journal.add(now, :shelf_counted(count.pieces, @books.count_shelf(count)))
    :add_round_time(time) => @timetable.add(time)
    :remove_round_time(time) => @timetable.remove(time)
    :set_margin(hours) => @timetable.set_margin(hours)
  }
}

fn Hospital.hand_over(edit self, handover: Handover, now: Moment) {
  claim if succeeds { audit.cancels_once(old self, self, handover) }

  Handover { cart, to, count, unused } = handover
  before = @books.carts.get(cart) else fail Refusal.no_such_cart
  if to is :ward(id) and not @is_open(id) { fail Refusal.no_such_ward }
  if not count.pieces.covers(unused) { fail Refusal.more_unused_than_counted }

  lacks_shortfalls = before.is_on_way_back() and before.shortfalls is none
  recalled = if lacks_shortfalls { @journal.shortfalls_of(cart) } else { Shortfalls {} }
  difference = @books.hand_over(cart, to, count, now, recalled: recalled)
  move = Move {
    cart,
    from: before.place,
    to,
    since: before.since,
    expected: before.load,
    counted: count.pieces,
    unused,
    difference,
  }

  @journal.add(now, :moved(move))
}

fn Hospital.add_ward(edit self, name: Str, guess: Counts, now: Moment) {
  id = (@wards.keys().max() else 0) + 1
  @wards[id] = Ward { name: @checked_name(id, name), guess, opened: now }
}

fn Hospital.edit_ward(edit self, id: WardId, name: Str, guess: Counts) {
  if not @is_open(id) { fail Refusal.no_such_ward }
  @wards[id] = Ward { ..@wards[id], name: @checked_name(id, name), guess }
}

fn Hospital.close_ward(edit self, id: WardId) {
  if not @is_open(id) { fail Refusal.no_such_ward }
  if @books.carts.any((_, cart) => cart.place == :ward(id)) { fail Refusal.ward_has_carts }
  @wards[id].is_closed = true
}

// Two open wards with one name couldn't be told apart on the board.
fn Hospital.checked_name(self, id: WardId, typed: Str) -> Text {
  wanted = as_seen(typed)
  if wanted.is_empty() { fail Refusal.blank_name }
  for other_id, other in @wards {
    if other_id == id or other.is_closed { continue }
    if as_seen(other.name) == wanted { fail Refusal.name_taken }
  }

  unicode.trim(typed)
}

// A page draws a run of spaces as one, and some characters not at all.
fn as_seen(name: Str) -> Text {
  visible = unicode.split_where(name, unicode.is_default_ignorable).join("")
  unicode.name_key(unicode.words(visible).join(" "))
}
