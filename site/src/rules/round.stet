// The whole job of one round, so that every ward lasts until the cover time.
import ./books { CartNumber, Count }
import ./dispatch { Delivery }
import ./hospital { Handover, Hospital }
import ./linen { Counts, Item }
import ./outlook { Outlook, Shortage }
import ./places { WardId }
import ./steps { carts_on }

pub type Cause = no_linen | no_clean_cart

// A ward that won't last, even once the deliveries are made.
pub data Short { key ward: WardId, shortage: Shortage, cause: Cause }

pub data Collection { ward: WardId, key cart: CartNumber }

pub data Round {
  deliveries: List<Delivery>,
  collections: List<Collection>,
  counts: List<WardId>,
  short: List<Short>,
}

pub fn Round.is_empty(self) -> Bool {
  @deliveries.is_empty() and @collections.is_empty() and @counts.is_empty() and @short.is_empty()
}

// `ranking` is the board's, and `until` is the cover time. The rates of use stay as they are in the
// ranking, so no ward's history is read again.
pub fn plan_round(hospital: Hospital, ranking: [Outlook], now: Moment, until: Moment) -> Round {
  var ahead = copy hospital, deliveries = List<Delivery>(), passed_over = List<WardId>()
  var lacks = lacks_after(ranking, deliveries, now, until)
  while lacks.first_where(lack => not passed_over.has(lack.ward)) is some(next) {
    match dispatch.delivery_to(ahead, next.ward, next.shortage.item) {
      :deliver(delivery) => {
        send(edit ahead, delivery, now)
        deliveries.push(delivery)
        lacks = lacks_after(ranking, deliveries, now, until)
      }
      :no_linen(_) => passed_over.push(next.ward)
      :no_clean_cart | :no_wards => break
    }
  }

  short = lacks.map(lack => {
    cause: Cause = if passed_over.has(lack.ward) { :no_linen } else { :no_clean_cart }
    Short { ward: lack.ward, shortage: lack.shortage, cause }
  })

  collections = ranking.flat_map(ranked => {
    planned = load_for(ranked.ward, deliveries)
    collectable(hospital, supplied(ranked, deliveries, now), planned, now, until)
  })

  counts = ranking.map(ranked => ranked.ward).filter(ward => hospital.journal.needs_count(ward))
  Round { deliveries, collections, counts, short }
}

fn send(edit hospital: Hospital, delivery: Delivery, now: Moment) {
  Delivery { ward, cart, load } = delivery
  handover = Handover { cart, to: :ward(ward), count: Count { pieces: load } }
  hospital.apply(:hand_over(handover), now) catch _ { panic("a suggested delivery is allowed") }
}

data Lack { ward: WardId, shortage: Shortage }

// The wards that don't last even with these deliveries, in the order that the board would rank
// them.
fn lacks_after(
  ranking: [Outlook],
  deliveries: [Delivery],
  now: Moment,
  until: Moment,
) -> List<Lack> {
  ranking
    .filter_map(ranked => {
      shortage = try supplied(ranked, deliveries, now).shortage
      if shortage.at < until { Lack { ward: ranked.ward, shortage } } else { none }
    })
    .sorted_by(lack => (lack.shortage.at, lack.ward))
}

// A ward's outlook if its deliveries were made now.
fn supplied(outlook: Outlook, deliveries: [Delivery], now: Moment) -> Outlook {
  planned = load_for(outlook.ward, deliveries)
  if planned.is_empty() { outlook } else { outlook.after_delivery(now, planned) }
}

fn load_for(ward: WardId, deliveries: [Delivery]) -> Counts {
  own = deliveries.filter(delivery => delivery.ward == ward)
  Counts(own.sum(delivery => delivery.load.sheets), own.sum(delivery => delivery.load.towels))
}

// The carts that one ward can spare. Its `outlook` has the `planned` load in it already.
fn collectable(
  hospital: Hospital,
  outlook: Outlook,
  planned: Counts,
  now: Moment,
  until: Moment,
) -> List<Collection> {
  carts = carts_on(hospital, outlook.ward)
  var left = outlook, spare = List<Collection>()
  for index, cart in carts {
    newer = load_of(hospital, carts[index + 1..]).plus(planned)
    if not can_spare(left, hospital.books.carts[cart].load, newer, now, until) { break }
    left = outlook.after_collection(now, newer)
    spare.push(Collection { ward: outlook.ward, cart })
  }

  spare
}

fn load_of(hospital: Hospital, carts: [CartNumber]) -> Counts {
  loads = carts.map(number => hospital.books.carts[number].load)
  Counts(loads.sum(load => load.sheets), loads.sum(load => load.towels))
}

// This is for a ward's oldest cart, which came with `load`.
fn can_spare(outlook: Outlook, load: Counts, newer: Counts, now: Moment, until: Moment) -> Bool {
  after = outlook.after_collection(now, newer)
  var is_used_up = false
  for item in Item.all {
    if outlook.use.get(item) == 0.0 { continue }
    share = outlook.supply(item).share_at(now, newer.get(item))
    if share > 0.0 and after.supply(item).runs_out() is some(at) and at < until { return false }
    if share < 1.0 and load.get(item) > 0 { is_used_up = true }
  }

  // A collection restarts the forecast from now. After a count that's dated in the future, that
  // shortens it even if no linen leaves.
  is_used_up and (after.lasts(until) or not outlook.lasts(until))
}
