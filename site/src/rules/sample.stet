// A made-up hospital, and a crew that works it by the same rules as a person would.
import random
import ./books { CartNumber, Count }
import ./days { days_between }
import ./dispatch
import ./hospital { Change, Handover, Hospital }
import ./linen { Counts }
import ./places { Place, WardId }

// This is about twelve days, and ends at a busy hour with a cart at every stage.
const hours_of_history = 295

// The crew delivers once a ward has this long left.
const lead_time = 3h

// `use` is what the ward really gets through in a day, which the page has to find out. Up to `leak`
// goes missing from each cart.
table Habit  | label: Str   | guess: Counts  | use: Counts    | leak: Counts {
  emergency  | "Emergency"  | Counts(55, 60) | Counts(68, 72) | Counts(4, 1)
  maternity  | "Maternity"  | Counts(30, 70) | Counts(34, 82) | Counts(0, 4)
  surgical   | "Surgical"   | Counts(50, 50) | Counts(44, 52) | Counts(1, 0)
  children   | "Children’s" | Counts(20, 35) | Counts(18, 37) | Counts(0, 1)
  cardiac    | "Cardiac"    | Counts(25, 30) | Counts(27, 31) | Counts(0, 0)
  elder_care | "Elder care" | Counts(35, 50) | Counts(39, 55) | Counts(1, 1)
}

// The same history always comes out, ending at `now`.
pub fn hospital_at(now: Moment) -> Hospital {
  opened = now - 1h * hours_of_history
  var hospital = Hospital()
  for habit in Habit.all {
    make(edit hospital, :add_ward(habit.label, habit.guess), opened)
  }

  for hour in [7, 15] { make(edit hospital, :add_round_time(hour * 60), opened) }
  for _ in 0..14 { make(edit hospital, :add_cart, opened) }
  make(edit hospital, :put_into_service(Counts(680, 1000)), opened)
  for hours in 0..=hours_of_history { work(edit hospital, opened + 1h * hours) }
  hospital
}

// Does the hour's work that ends at `now`.
pub fn work(edit hospital: Hospital, now: Moment) {
  var dice = random.new(u64.wrap((now - hospital.wards[1].opened) / 1h))
  for cart in waiting(hospital, :washing, now - 1h * (8 + dice.below(6))) {
    lost = Counts(dice.below(5) / 4, dice.below(3) / 2)
    send(edit hospital, cart, :store, lost, Counts {}, now)
  }

  for cart in waiting(hospital, :pickup, now - 1h * (3 + dice.below(6))) {
    send(edit hospital, cart, :washing, Counts(0, dice.below(12) / 11), Counts {}, now)
  }

  for ward in hospital.open_wards() { collect(edit hospital, ward, edit dice, now) }
  if not hospital.books.shelf.covers(Counts(10, 10)) {
    make(edit hospital, :put_into_service(Counts(80, 120)), now)
  }

  deliver(edit hospital, now)
}

fn waiting(hospital: Hospital, place: Place, since: Moment) -> List<CartNumber> {
  hospital.carts_at(place).filter(cart => hospital.books.carts[cart].since <= since)
}

// A ward's oldest cart is collected a couple of hours after the next one came.
fn collect(edit hospital: Hospital, ward: WardId, edit dice: random.Rng, now: Moment) {
  [oldest, next, ..] = waiting(hospital, :ward(ward), now - 2h) else return
  habit = Habit.all.get(ward - 1)
  use = habit?.use else hospital.wards[ward].guess
  leak = habit?.leak else Counts {}

  cart = hospital.books.carts[oldest]
  days = days_between(cart.since, hospital.books.carts[next].since) * (0.92 + 0.16 * dice.float())
  used =
    Counts(share(use.sheets, days, cart.load.sheets), share(use.towels, days, cart.load.towels))
  lost = Counts(dice.below(leak.sheets + 1), dice.below(leak.towels + 1)).at_most(used)
  send(edit hospital, oldest, :pickup, lost, cart.load.beyond(used), now)
}

fn share(per_day: Int, days: F64, limit: Int) -> Int {
  (F64(per_day) * days).round().to_int_clamped(0, limit)
}

fn deliver(edit hospital: Hospital, now: Moment) {
  for _ in hospital.open_wards() {
    plan = dispatch.plan(hospital)
    :deliver(next) = plan.advice else return
    shortage = plan.ranking[0].shortage else return
    if shortage.at - now > lead_time { return }
    handover = Handover {
      cart: next.cart,
      to: :ward(next.ward),
      count: Count { pieces: next.load },
    }

    make(edit hospital, :hand_over(handover), now)
  }
}

fn send(
  edit hospital: Hospital,
  cart: CartNumber,
  to: Place,
  lost: Counts,
  unused: Counts,
  now: Moment,
) {
  count = Count { pieces: hospital.books.carts[cart].load.beyond(lost) }
  make(edit hospital, :hand_over(Handover { cart, to, count, unused }), now)
}

fn make(edit hospital: Hospital, change: Change, now: Moment) {
  hospital.apply(change, now) catch _ { panic("the sample's crew broke a rule") }
}
