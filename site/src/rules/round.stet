// The whole job of one round, so that every ward lasts until the cover time.
import ./books { CartNumber, Count }
import ./dispatch { Delivery }
import ./hospital { Handover, Hospital }
import ./linen { Counts, Item }
import ./outlook { Outlook, Shortage }
import ./places { WardId }
import ./steps { carts_on }

pub type Cause = no_linen | no_clean_cart

// A ward that won't last, even once the deliveries are made.
pub data Short { key ward: WardId, shortage: Shortage, cause: Cause }

pub data Collection { ward: WardId, key cart: CartNumber }

pub data Round {
  deliveries: List<Delivery>,
  collections: List<Collection>,
  counts: List<WardId>,
  short: List<Short>,
}

pub fn Round.is_empty(self) -> Bool {
  @deliveries.is_empty() and @collections.is_empty() and @counts.is_empty() and @short.is_empty()
}

// `ranking` is the board's, and `until` is the cover time. The rates of use stay as they are in the
// ranking, so no ward's history is read again. The claims have the numbers of README.md's rules.
pub fn plan_round(hospital: Hospital, ranking: [Outlook], now: Moment, until: Moment) -> Round {
  // Rule 4. The deliveries leave every ward lasting, or it's listed as short.
  claim every ranked in ranking {
    supplied(ranked, result.deliveries, now).lasts(until)
      or result.short.any(short => short.ward == ranked.ward)
  }

  // Rule 4. No shortage is made up.
  claim every short in result.short {
    short.shortage.at < until and any ranked in ranking {
      ranked.ward == short.ward
        and supplied(ranked, result.deliveries, now).shortage == short.shortage
    }
  }

  // Rule 4. No ward is said to lack a clean cart while one is left.
  claim every short in result.short {
    short.cause is :no_linen or sends_every_cart(hospital, result.deliveries)
  }

  // Rule 4. A ward that lasts still does once a listed cart has gone, with all that are older.
  claim every spare in result.collections {
    any ranked in ranking {
      ranked.ward == spare.ward
        and is_harmless(hospital, ranked, result.deliveries, spare.cart, now, until)
    }
  }

  // Rule 5. Only clean carts go, each once, with no more linen than the store has.
  claim can_be_sent(hospital, result.deliveries)

  // Rule 6, from which `starts_with_suggestion` follows.
  claim starts_at_top(hospital, ranking, result.deliveries, until)

  // Rule 7. Only a cart that's on its ward is collected, and so never one in repair.
  claim every spare in result.collections {
    hospital.books.place_of(spare.cart) == :ward(spare.ward)
  }

  // Rule 9. Count lists just the wards that need one.
  claim every ward: WardId {
    result.counts.has(ward)
      == (hospital.journal.needs_count(ward) and ranking.any(ranked => ranked.ward == ward))
  }

  Sending { deliveries, passed_over } = send_carts(hospital, ranking, now, until)
  short = lacks_after(ranking, deliveries, now, until).map(lack => {
    cause: Cause = if passed_over.has(lack.ward) { :no_linen } else { :no_clean_cart }
    Short { ward: lack.ward, shortage: lack.shortage, cause }
  })

  collections = ranking.flat_map(ranked => collectable(hospital, ranked, deliveries, now, until))
  counts = ranking.map(ranked => ranked.ward).filter(ward => hospital.journal.needs_count(ward))
  Round { deliveries, collections, counts, short }
}

// A ward is `passed_over` if no clean cart can be packed with any of what it lacks.
data Sending { deliveries: List<Delivery>, passed_over: List<WardId> }

fn send_carts(hospital: Hospital, ranking: [Outlook], now: Moment, until: Moment) -> Sending {
  claim can_be_sent(hospital, result.deliveries)
  claim starts_at_top(hospital, ranking, result.deliveries, until)
  claim every lack in lacks_after(ranking, result.deliveries, now, until) {
    result.passed_over.has(lack.ward) or sends_every_cart(hospital, result.deliveries)
  }

  var ahead = copy hospital, deliveries = List<Delivery>(), passed_over = List<WardId>()
  loop {
    invariant can_be_sent(hospital, deliveries)
    invariant every item: Item {
      ahead.books.shelf.get(item)
        == hospital.books.shelf.get(item) - off_shelf(hospital, deliveries, item)
    }

    invariant every sent in deliveries { ahead.books.place_of(sent.cart) is some(:ward(_)) }
    invariant every number: CartNumber {
      ahead.books.carts.get(number) == hospital.books.carts.get(number)
        or deliveries.any(sent => sent.cart == number)
    }

    invariant (deliveries.is_empty() and passed_over.is_empty() and identical(ahead, hospital))
      or starts_at_top(hospital, ranking, deliveries, until)

    lacks = lacks_after(ranking, deliveries, now, until)
    next = lacks.first_where(lack => not passed_over.has(lack.ward)) else break
    match dispatch.delivery_to(ahead, next.ward, next.shortage.item) {
      :deliver(delivery) => {
        send(edit ahead, delivery, now)
        deliveries.push(delivery)
      }
      :no_linen(_) => passed_over.push(next.ward)
      :no_clean_cart | :no_wards => break
    }
  }

  Sending { deliveries, passed_over }
}

fn send(edit hospital: Hospital, delivery: Delivery, now: Moment) {
  proved require hospital.books.place_of(delivery.cart) is some(:store)
  proved require every item: Item {
    delivery.load.get(item)
      <= hospital.books.carts[delivery.cart].load.get(item) + hospital.books.shelf.get(item)
  }

  claim hospital.books.place_of(delivery.cart) is some(:ward(_))
  claim every other: CartNumber {
    other == delivery.cart or hospital.books.carts.get(other) == old hospital.books.carts.get(other)
  }

  claim every item: Item {
    hospital.books.shelf.get(item) + delivery.load.get(item)
      == old hospital.books.shelf.get(item) + old hospital.books.carts[delivery.cart].load.get(item)
  }

  Delivery { ward, cart, load } = delivery
  handover = Handover { cart, to: :ward(ward), count: Count { pieces: load } }
  hospital.apply(:hand_over(handover), now) catch _ { panic("a suggested delivery is allowed") }
}

data Lack { ward: WardId, shortage: Shortage }

// The wards that don't last even with these deliveries, in the order that the board would rank
// them.
fn lacks_after(
  ranking: [Outlook],
  deliveries: [Delivery],
  now: Moment,
  until: Moment,
) -> List<Lack> {
  claim every ranked in ranking {
    if supplied(ranked, deliveries, now).shortage is some(shortage) and shortage.at < until {
      result.has(Lack { ward: ranked.ward, shortage })
    }
  }

  claim every lack in result {
    lack.shortage.at < until and any ranked in ranking {
      ranked.ward == lack.ward and supplied(ranked, deliveries, now).shortage == lack.shortage
    }
  }

  claim every lack in result {
    (result[0].shortage.at, result[0].ward) <= (lack.shortage.at, lack.ward)
  }

  ranking
    .filter_map(ranked => {
      shortage = try supplied(ranked, deliveries, now).shortage
      if shortage.at < until { Lack { ward: ranked.ward, shortage } } else { none }
    })
    .sorted_by(lack => (lack.shortage.at, lack.ward))
}

// A ward's outlook if its deliveries were made now.
fn supplied(outlook: Outlook, deliveries: [Delivery], now: Moment) -> Outlook {
  planned = load_for(outlook.ward, deliveries)
  if planned.is_empty() { outlook } else { outlook.after_delivery(now, planned) }
}

fn load_for(ward: WardId, deliveries: [Delivery]) -> Counts {
  own = deliveries.filter(delivery => delivery.ward == ward)
  Counts(own.sum(delivery => delivery.load.sheets), own.sum(delivery => delivery.load.towels))
}

// The carts that one ward can spare, once the deliveries are made.
fn collectable(
  hospital: Hospital,
  ranked: Outlook,
  deliveries: [Delivery],
  now: Moment,
  until: Moment,
) -> List<Collection> {
  claim every spare in result {
    spare.ward == ranked.ward and is_harmless(hospital, ranked, deliveries, spare.cart, now, until)
  }

  claim every spare in result { hospital.books.place_of(spare.cart) == :ward(spare.ward) }

  outlook = supplied(ranked, deliveries, now)
  (carts, planned) = (carts_on(hospital, ranked.ward), load_for(ranked.ward, deliveries))
  var before = outlook, spares = List<Collection>()
  for cart in carts {
    newer = newer_than(hospital, carts, cart, planned)
    after = outlook.after_collection(now, newer)
    if not can_spare(before, after, hospital.books.carts[cart].load, newer, now, until) { break }

    // A collection restarts the forecast from now. After a count that's dated in the future, that
    // shortens it even if no linen leaves.
    if outlook.lasts(until) and not after.lasts(until) { break }
    spares.push(Collection { ward: ranked.ward, cart })
    before = after
  }

  spares
}

// What came on the carts after this one, with what's `planned`.
fn newer_than(
  hospital: Hospital,
  carts: [CartNumber],
  cart: CartNumber,
  planned: Counts,
) -> Counts {
  position = carts.find(cart) else panic("the cart is on the ward")
  loads = carts[position + 1..].map(number => hospital.books.carts[number].load)
  planned.plus(Counts(loads.sum(load => load.sheets), loads.sum(load => load.towels)))
}

// This is for a ward's oldest cart, which came with `load`. It can go once its share of an item is
// spent, which is under one piece, unless the ward needs its share of another before `until`.
fn can_spare(
  before: Outlook,
  after: Outlook,
  load: Counts,
  newer: Counts,
  now: Moment,
  until: Moment,
) -> Bool {
  var has_spent_share = false
  for item in Item.all {
    if before.use.get(item) == 0.0 { continue }
    share = before.supply(item).share_at(now, newer.get(item))
    if share > 0.0 and after.supply(item).runs_out() is some(at) and at < until { return false }
    if share < 1.0 and load.get(item) > 0 { has_spent_share = true }
  }

  has_spent_share
}

// The store can make all these deliveries at once.
spec fn can_be_sent(hospital: Hospital, deliveries: [Delivery]) -> Bool {
  has_only_clean_carts(hospital, deliveries)
    and has_each_cart_once(deliveries)
    and every item: Item {
      off_shelf(hospital, deliveries, item) <= hospital.books.shelf.get(item)
    }
}

spec fn has_only_clean_carts(hospital: Hospital, deliveries: [Delivery]) -> Bool {
  every sent in deliveries { hospital.books.place_of(sent.cart) is some(:store) }
}

spec fn has_each_cart_once(deliveries: [Delivery]) -> Bool {
  every later in 0..deliveries.size {
    every earlier in 0..later { deliveries[earlier].cart != deliveries[later].cart }
  }
}

// What the deliveries take beyond what was already on their carts.
spec fn off_shelf(hospital: Hospital, deliveries: [Delivery], item: Item) -> Int {
  deliveries.sum(
    sent => sent.load.get(item) - (hospital.books.carts.get(sent.cart)?.load.get(item) else 0)
  )
}

// A round's first delivery is the board's suggestion, if the board has one and its ward doesn't
// last.
pub proof fn starts_with_suggestion(hospital: Hospital, now: Moment, until: Moment) {
  claim if dispatch.plan(hospital) returns board and board.advice is :deliver(next) {
    if plan_round(hospital, board.ranking, now, until) returns round {
      board.ranking[0].lasts(until) or round.deliveries.first() == next
    }
  }
}

// The same, in terms of a ranking whose top ward really is the first to run out.
spec fn starts_at_top(
  hospital: Hospital,
  ranking: [Outlook],
  deliveries: [Delivery],
  until: Moment,
) -> Bool {
  top = ranking.first() else return true
  shortage = top.shortage else return true
  is_neediest = every other in ranking {
    if other.shortage is some(later) {
      (shortage.at, top.ward) < (later.at, other.ward)
        or (top.ward, shortage) == (other.ward, later)
    }
  }

  if is_neediest and shortage.at < until {
    if dispatch.delivery_to(hospital, top.ward, shortage.item) returns :deliver(next) {
      deliveries.first() == next
    }
  }
}

spec fn sends_every_cart(hospital: Hospital, deliveries: [Delivery]) -> Bool {
  every number, cart in hospital.books.carts {
    cart.place is not :store or deliveries.any(sent => sent.cart == number)
  }
}

spec fn is_harmless(
  hospital: Hospital,
  ranked: Outlook,
  deliveries: [Delivery],
  cart: CartNumber,
  now: Moment,
  until: Moment,
) -> Bool {
  before = supplied(ranked, deliveries, now)
  newer =
    newer_than(hospital, carts_on(hospital, ranked.ward), cart, load_for(ranked.ward, deliveries))
  not before.lasts(until) or before.after_collection(now, newer).lasts(until)
}
