// Which ward should get the next delivery, and on which cart.
import ./books { Cart, CartNumber }
import ./hospital { Hospital }
import ./linen { Counts, Item }
import ./outlook { Outlook, forecast }
import ./places { Place, WardId }

pub data Delivery { ward: WardId, cart: CartNumber, load: Counts }

pub type Advice = deliver(Delivery) | no_wards | no_clean_cart | no_linen(Item)

// `ranking` has the open wards, beginning with the one that runs out first.
pub data Plan { ranking: List<Outlook>, advice: Advice }

spec fn runs_out_before(one: Outlook, other: Outlook) -> Bool {
  one.shortage is some(first) and if other.shortage is some(second) { first.at < second.at }
}

spec fn lacked(ward: Outlook) -> Item { ward.shortage?.item else :sheets }

spec fn packable(hospital: Hospital, cart: Cart, item: Item) -> Int {
  min(cart.load.get(item) + hospital.books.shelf.get(item), hospital.full_load.get(item))
}

spec fn is_better(hospital: Hospital, item: Item, one: Cart, other: Cart) -> Bool {
  sheets = packable(hospital, one, :sheets) - packable(hospital, other, :sheets)
  towels = packable(hospital, one, :towels) - packable(hospital, other, :towels)
  wanted = if item is :sheets { sheets } else { towels }
  if wanted != 0 { return wanted > 0 }
  if sheets + towels != 0 { return sheets + towels > 0 }
  one.since < other.since
}

spec fn is_best(hospital: Hospital, item: Item, number: CartNumber) -> Bool {
  hospital.books.carts.get(number) is some(cart)
    and cart.place is :store
    and every _, other in hospital.books.carts {
      other.place is not :store or not is_better(hospital, item, other, cart)
    }
}

// The claims follow README.md's proved rules, and have their numbers.
pub fn plan(hospital: Hospital) -> Plan {
  // Rule 3. Every open ward is ranked once.
  claim result.ranking.size == hospital.open_wards().size
  claim every id, ward in hospital.wards {
    ward.is_closed != result.ranking.any(ranked => ranked.ward == id)
  }

  // Rule 3. Each row is its own ward's forecast, and nothing else.
  claim every ranked in result.ranking { identical(ranked, forecast(hospital, ranked.ward)) }

  // Rule 3. No ward is ranked below one that runs out later.
  claim every later in 0..result.ranking.size {
    every earlier in 0..later {
      not runs_out_before(result.ranking[later], result.ranking[earlier])
    }
  }

  // Rule 3. In a tie for first place, the ward that was added first has it.
  claim every other in result.ranking {
    result.ranking[0].shortage?.at != other.shortage?.at or result.ranking[0].ward <= other.ward
  }

  // Rule 3. The next delivery is for the ward that's expected to run out first.
  claim if result.advice is :deliver(next) {
    result.ranking.first() is some(first)
      and next.ward == first.ward
      and every other in result.ranking { not runs_out_before(other, first) }
  }

  // Rule 3 again, without going by the ranking: no ward is passed over for one with longer left.
  claim if result.advice is :deliver(next) {
    hospital.wards.get(next.ward) is some(served)
      and not served.is_closed
      and every id, ward in hospital.wards {
        ward.is_closed or not runs_out_before(forecast(hospital, id), forecast(hospital, next.ward))
      }
  }

  // Rule 3. The cart is packed as full as it can be, and no clean cart would be better.
  claim if result.advice is :deliver(next) {
    hospital.books.carts.get(next.cart) is some(cart)
      and next.load.sheets == packable(hospital, cart, :sheets)
      and next.load.towels == packable(hospital, cart, :towels)
      and result.ranking.first() is some(first)
      and is_best(hospital, lacked(first), next.cart)
  }

  // Rule 3. No ward is left waiting while there's a clean cart, and linen on the shelf.
  claim every _, cart in hospital.books.carts {
    if cart.place is :store and hospital.books.shelf.covers(Counts(1, 1)) {
      result.ranking.is_empty() or result.advice is :deliver(_)
    }
  }

  // Rule 3. Linen that's already on a clean cart is offered too, though the shelf has none.
  claim every _, cart in hospital.books.carts {
    if cart.place is :store and result.ranking.first() is some(first) {
      cart.load.get(lacked(first)) == 0 or result.advice is :deliver(_)
    }
  }

  // Rule 6 rests on this, since a round chooses its carts by `delivery_to` as well.
  claim if result.ranking.first() is some(first) {
    result.advice == delivery_to(hospital, first.ward, lacked(first))
  }

  // Rules 3 and 7. Nobody is sent for a cart that isn't clean, or for linen that isn't there. This
  // doesn't go by `is_best` or `packable`, and they don't rule out an empty load.
  claim if result.advice is :deliver(next) {
    hospital.books.carts.get(next.cart) is some(cart)
      and cart.place is :store
      and not next.load.is_empty()
      and next.load.sheets <= cart.load.sheets + hospital.books.shelf.sheets
      and next.load.towels <= cart.load.towels + hospital.books.shelf.towels
  }

  var ranking = hospital.open_wards().map(ward => forecast(hospital, ward))
  ranking.sort_by(ranked => (ranked.shortage?.at.micros() else Int.max_value(), ranked.ward))
  Plan { advice: advise(hospital, ranking), ranking }
}

fn advise(hospital: Hospital, ranking: [Outlook]) -> Advice {
  neediest = ranking.first() else return :no_wards
  delivery_to(hospital, neediest.ward, neediest.shortage?.item else :sheets)
}

// Chooses and packs a cart for a ward that lacks `item`.
pub fn delivery_to(hospital: Hospital, ward: WardId, item: Item) -> Advice {
  cart = best_cart(hospital, item) else return :no_clean_cart
  load = packed_load(hospital, cart)
  if load.get(item) == 0 { return :no_linen(item) }
  :deliver(Delivery { ward, cart, load })
}

// The best cart can be packed with the most of what the ward is short of. Among equals it's the
// fullest, and then the one that has waited longest, so that the linen wears evenly.
fn best_cart(hospital: Hospital, item: Item) -> CartNumber? {
  claim every _, cart in hospital.books.carts { cart.place is not :store or result is not none }
  claim if result is some(number) { is_best(hospital, item, number) }

  hospital.carts_at(:store).min_by(number => {
    packed = packed_load(hospital, number)
    (-packed.get(item), -packed.total())
  })
}

// What a clean cart would hold once it was topped up from the shelf.
pub fn packed_load(hospital: Hospital, number: CartNumber) -> Counts {
  hospital.books.carts[number].load.plus(hospital.books.shelf).at_most(hospital.full_load)
}
