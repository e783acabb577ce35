// Which ward should get the next delivery, and on which cart.
import ./books { CartNumber }
import ./hospital { Hospital }
import ./linen { Counts, Item }
import ./outlook { Outlook, forecast }
import ./places { Place, WardId }

pub data Delivery { ward: WardId, cart: CartNumber, load: Counts }

pub type Advice = deliver(Delivery) | no_wards | no_clean_cart | no_linen(Item)

// `ranking` has the open wards, beginning with the one that runs out first.
pub data Plan { ranking: List<Outlook>, advice: Advice }

spec fn runs_out_before(one: Outlook, other: Outlook) -> Bool {
  one.shortage is some(first) and if other.shortage is some(second) { first.at < second.at }
}

pub fn plan(hospital: Hospital) -> Plan {
  claim result.ranking.size == hospital.open_wards().size
  claim every id, ward in hospital.wards {
    ward.is_closed != result.ranking.any(ranked => ranked.ward == id)
  }

  // Each row is its own ward's forecast, and nothing else.
  claim every ranked in result.ranking { identical(ranked, forecast(hospital, ranked.ward)) }

  claim every later in 0..result.ranking.size {
    every earlier in 0..later {
      not runs_out_before(result.ranking[later], result.ranking[earlier])
    }
  }

  // The next delivery is for the ward that's expected to run out first.
  claim if result.advice is :deliver(next) {
    result.ranking.first() is some(first)
      and next.ward == first.ward
      and every other in result.ranking { not runs_out_before(other, first) }
  }

  // No ward is passed over for one that has longer left. This doesn't go by the ranking.
  claim if result.advice is :deliver(next) {
    hospital.wards.get(next.ward) is some(served)
      and not served.is_closed
      and every id, ward in hospital.wards {
        ward.is_closed or not runs_out_before(forecast(hospital, id), forecast(hospital, next.ward))
      }
  }

  // Nobody is sent for a cart that isn't clean, or for linen that isn't there.
  claim if result.advice is :deliver(next) {
    hospital.books.carts.get(next.cart) is some(cart)
      and cart.place is :store
      and not next.load.is_empty()
      and next.load.sheets <= cart.load.sheets + hospital.books.shelf.sheets
      and next.load.towels <= cart.load.towels + hospital.books.shelf.towels
  }

  // No ward is left waiting while there's a clean cart, and linen on the shelf.
  claim every _, cart in hospital.books.carts {
    if cart.place is :store and hospital.books.shelf.covers(Counts(1, 1)) {
      result.ranking.is_empty() or result.advice is :deliver(_)
    }
  }

  var ranking = hospital.open_wards().map(ward => forecast(hospital, ward))
  ranking.sort_by(ranked => ranked.shortage?.at.micros() else Int.max_value())
  Plan { advice: advise(hospital, ranking), ranking }
}

// The best cart can be packed with the most of what the ward is short of. Among equals it's the one
// that has waited longest, so that the linen wears evenly.
fn advise(hospital: Hospital, ranking: [Outlook]) -> Advice {
  neediest = ranking.first() else return :no_wards
  item = neediest.shortage?.item else :sheets
  cart = hospital.carts_at(:store).min_by(number => {
    packed = packed_load(hospital, number)
    (-packed.get(item), -packed.total())
  }) else return :no_clean_cart

  load = packed_load(hospital, cart)
  if load.get(item) == 0 { return :no_linen(item) }
  :deliver(Delivery { ward: neediest.ward, cart, load })
}

// What a clean cart would hold once it was topped up from the shelf.
pub fn packed_load(hospital: Hospital, number: CartNumber) -> Counts {
  hospital.books.carts[number].load.plus(hospital.books.shelf).at_most(hospital.full_load)
}
