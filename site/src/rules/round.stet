// The whole job of one round, so that every ward lasts until the cover time.
import ./books { Count }
import ./dispatch { Delivery }
import ./hospital { Handover, Hospital }
import ./linen { Counts }
import ./outlook { Outlook, Shortage }
import ./places { WardId }

pub type Cause = no_linen | no_clean_cart

// A ward that won't last, even once the deliveries are made.
pub data Short { key ward: WardId, shortage: Shortage, cause: Cause }

pub data Round { deliveries: List<Delivery>, short: List<Short> }

// `ranking` is the board's, and `until` is the cover time. The rates of use stay as they are in the
// ranking, so no ward's history is read again.
pub fn plan_round(hospital: Hospital, ranking: [Outlook], now: Moment, until: Moment) -> Round {
  var ahead = copy hospital, deliveries = List<Delivery>(), passed_over = List<WardId>()
  var lacks = lacks_after(ranking, deliveries, now, until)
  while lacks.first_where(lack => not passed_over.has(lack.ward)) is some(next) {
    match dispatch.delivery_to(ahead, next.ward, next.shortage.item) {
      :deliver(delivery) => {
        send(edit ahead, delivery, now)
        deliveries.push(delivery)
        lacks = lacks_after(ranking, deliveries, now, until)
      }
      :no_linen(_) => passed_over.push(next.ward)
      :no_clean_cart | :no_wards => break
    }
  }

  short = lacks.map(lack => {
    cause: Cause = if passed_over.has(lack.ward) { :no_linen } else { :no_clean_cart }
    Short { ward: lack.ward, shortage: lack.shortage, cause }
  })

  Round { deliveries, short }
}

fn send(edit hospital: Hospital, delivery: Delivery, now: Moment) {
  Delivery { ward, cart, load } = delivery
  handover = Handover { cart, to: :ward(ward), count: Count { pieces: load } }
  hospital.apply(:hand_over(handover), now) catch _ { panic("a suggested delivery is allowed") }
}

data Lack { ward: WardId, shortage: Shortage }

// The wards that don't last even with these deliveries, in the order that the board would rank
// them.
fn lacks_after(
  ranking: [Outlook],
  deliveries: [Delivery],
  now: Moment,
  until: Moment,
) -> List<Lack> {
  ranking
    .filter_map(ranked => {
      shortage = try supplied(ranked, deliveries, now).shortage
      if shortage.at < until { Lack { ward: ranked.ward, shortage } } else { none }
    })
    .sorted_by(lack => (lack.shortage.at, lack.ward))
}

// A ward's outlook if its deliveries were made now.
fn supplied(outlook: Outlook, deliveries: [Delivery], now: Moment) -> Outlook {
  planned = load_for(outlook.ward, deliveries)
  if planned.is_empty() { outlook } else { outlook.after_delivery(now, planned) }
}

fn load_for(ward: WardId, deliveries: [Delivery]) -> Counts {
  own = deliveries.filter(delivery => delivery.ward == ward)
  Counts(own.sum(delivery => delivery.load.sheets), own.sum(delivery => delivery.load.towels))
}
