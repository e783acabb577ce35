import ./outlook { forecast }
import ./places { Place }
import ./scenes { hour, move, small_hospital }

fn stay(edit hospital: Hospital, cart: Int, from: Int, to: Int, unused: Counts) {
  move(edit hospital, from, cart, :ward(1))
  move(edit hospital, to, cart, :pickup, unused: unused)
}

fn rates(hospital: Hospital) -> (F64, F64) {
  usage = learn(hospital, 1)
  (usage.sheets, usage.towels)
}

test "the guess fades as the first day is counted" {
  var hospital = small_hospital()
  expect rates(hospital) == (24.0, 24.0)
  stay(edit hospital, 1, 0, 12, Counts(10, 54))
  expect rates(hospital) == (42.0, 18.0) and not learn(hospital, 1).is_learned
  stay(edit hospital, 2, 12, 24, Counts(20, 50))
  expect rates(hospital) == (50.0, 16.0) and learn(hospital, 1).is_learned
  expect learn(hospital, 2).collections == 0
}

test "time with two carts on the ward counts once, and time with none doesn't count" {
  var hospital = small_hospital()
  move(edit hospital, 0, 1, :ward(1))
  stay(edit hospital, 2, 6, 18, Counts(0, 0))
  move(edit hospital, 24, 1, :pickup)
  stay(edit hospital, 3, 48, 72, Counts(20, 0))

  // An emptied item counts a tenth more, except on cart 2, which stood beside cart 1. So that's
  // 44 + 40 + 20 sheets and 66 + 60 + 66 towels.
  expect rates(hospital) == (52.0, 96.0)
}

test "linen that goes missing on a ward counts toward what it needs" {
  var hospital = small_hospital()
  move(edit hospital, 0, 1, :ward(1))
  move(edit hospital, 24, 1, :pickup, counted: Counts(35, 60), unused: Counts(10, 10))
  expect rates(hospital) == (30.0, 50.0)
}

test "stays from over a week before the latest are forgotten" {
  var hospital = small_hospital()
  stay(edit hospital, 1, 0, 24, Counts(0, 0))
  stay(edit hospital, 2, 200, 224, Counts(30, 30))
  expect rates(hospital) == (10.0, 30.0)
}

test "a stay of no time, or one that ends before it began, gives a sane rate" {
  var hospital = small_hospital()
  stay(edit hospital, 1, 5, each(5, 2), Counts(30, 60))
  expect rates(hospital) == (34.0, 24.0)
}

test "a ward that uses up an item is taken to want more of it" {
  var hospital = small_hospital()
  stay(edit hospital, 1, 0, 24, Counts(0, 1))
  expect rates(hospital) == (44.0, 59.0)
}

test "a ward that was sent no sheets isn't taken to need none" {
  var hospital = small_hospital()
  move(edit hospital, 0, 1, :ward(1), counted: Counts(0, 60))
  move(edit hospital, 48, 1, :pickup, counted: Counts(0, 60), unused: Counts(0, 20))
  expect rates(hospital) == (24.0, 20.0)
}

test "a ward's use isn't called learned until a whole day has been counted" {
  var hospital = small_hospital()
  stay(edit hospital, 1, 0, 23, Counts(10, 10))
  expect not learn(hospital, 1).is_learned
}

test "a ward that uses up a small load is taken to want more too" {
  var hospital = well_stocked(5)
  move(edit hospital, 0, 1, :ward(1), counted: Counts(5, 15))
  move(edit hospital, 24, 1, :pickup, counted: Counts(5, 15))
  expect rates(hospital) == (5.5, 16.5)
}

// The cart is collected and washed, and is back in the store at once.
fn bring_back(edit hospital: Hospital, at: Int, cart: Int, used: Counts) {
  load = hospital.books.carts[cart].load
  move(edit hospital, at, cart, :pickup, counted: load, unused: load.beyond(used))
  for to in [Place.washing, :store] { move(edit hospital, at, cart, to, counted: load) }
}

test "collecting a cart that stood for four weeks doesn't spread one week's use over them" {
  var hospital = small_hospital()
  move(edit hospital, 0, 2, :ward(1))
  for start in 0..672 by 24 {
    move(edit hospital, start, 1, :ward(1))
    bring_back(edit hospital, start + 24, 1, Counts(30, 50))
  }

  bring_back(edit hospital, 672, 2, Counts {})
  expect rates(hospital) == (30.0, 50.0)
}

type Hours = Int where 6 <= it <= 200
type Kept = Int where 1 <= it <= 3

fn well_stocked(guess: Int) -> Hospital {
  var hospital = small_hospital()
  hospital.apply(:put_into_service(Counts(9000, 9000)), hour(0))
  hospital.apply(:edit_ward(1, "Alder", Counts(guess, guess)), hour(0))
  hospital
}

// For over a week, Alder really uses one of each item an hour, from the oldest of its carts. That
// one is swapped every `period` hours. Returns the hour of the last swap.
fn work_steadily(edit hospital: Hospital, kept: Kept, period: Hours) -> Int {
  (load, swaps) = (Counts(1000, 1000), 168 / period + 6)
  for cart in 1..=kept { move(edit hospital, 0, cart, :ward(1), counted: load) }
  for swap in 1..=swaps {
    oldest = 1 + (swap - 1) % kept
    bring_back(edit hospital, swap * period, oldest, Counts(period, period))
    move(edit hospital, swap * period, oldest, :ward(1), counted: load)
  }

  swaps * period
}

fn expect_real_use(hospital: Hospital) {
  for item in Item.all {
    floor = F64(hospital.wards[1].guess.get(item)) / 4.0
    expect learn(hospital, 1).get(item).to_fixed(6) == max(24.0, floor).to_fixed(6)
  }
}

test "a steady ward's real use is learned, however many carts it keeps" (
  kept: Kept,
  period: Hours,
  guess: u8,
) {
  var hospital = well_stocked(guess)
  _ = work_steadily(edit hospital, kept, period)
  expect_real_use(hospital)
  expect learn(hospital, 1).is_learned
}

test "a collection that was dated a year ahead doesn't drown out the ones after it" {
  var hospital = small_hospital()
  stay(edit hospital, 1, 0, 8784, Counts(10, 10))
  stay(edit hospital, 2, 24, 48, Counts(10, 10))
  expect rates(hospital) == (30.0, 50.0)
}

test "a steady ward's real use is learned after a collection with any date" (
  wrong: i16,
  period: Hours,
) {
  var hospital = well_stocked(0)
  move(edit hospital, -1, 4, :ward(1))
  bring_back(edit hospital, wrong, 4, Counts {})
  _ = work_steadily(edit hospital, 1, period)
  expect_real_use(hospital)
}

test "a ward's use doesn't seem to fall, however little of it came from a spare cart" (
  period: Hours?,
  spared: Hours,
  share: u8,
) {
  // Either the use has been learned, or the ward is new and its guess is right.
  var hospital = well_stocked(if period is none { 24 } else { 0 })
  now = if period is some(hours) { work_steadily(edit hospital, 1, hours) } else { 0 }
  if period is none {
    move(edit hospital, now, 1, :ward(1), counted: Counts(1000, 1000))
  }

  move(edit hospital, now, 4, :ward(1), counted: Counts(1000, 1000))
  used = Int(share) % (spared + 1)
  bring_back(edit hospital, now + spared, 4, Counts(used, spared - used))
  expect_real_use(hospital)
}

test "a cart that's never collected holds a ward's use up by no more than its load a week" {
  var hospital = well_stocked(90)
  move(edit hospital, 0, 4, :ward(1), counted: Counts(35, 0))
  _ = work_steadily(edit hospital, 1, 24)
  expect rates(hospital) == (29.0, 24.0)
}

test "a ward's use isn't called learned while one item's is all a guess" {
  var hospital = small_hospital()
  move(edit hospital, 0, 1, :ward(1), counted: Counts(0, 60))
  bring_back(edit hospital, 48, 1, Counts(0, 40))
  expect not learn(hospital, 1).is_learned
}

test "no tenth is added if the next cart was there for over a quarter of the stay" {
  (came, sheets) = each((17, 40.0), (18, 44.0))
  var hospital = small_hospital()
  move(edit hospital, 0, 1, :ward(1))
  move(edit hospital, came, 2, :ward(1))
  move(edit hospital, 24, 1, :pickup, unused: Counts(0, 20))
  expect rates(hospital) == (sheets, 40.0)
}

test "the floor sets only a use that would be under it" {
  var hospital = small_hospital()
  stay(edit hospital, 1, 0, 24, Counts(34, 55))
  expect rates(hospital) == (6.0, 6.0) and learn(hospital, 1).floored == [:towels]
}

fn out_of_sheets_in_a_day() -> Hospital {
  var hospital = small_hospital()
  move(edit hospital, 0, 1, :ward(1))
  hospital.apply(:count_ward(1, Counts(0, 36)), hour(24))
  hospital
}

test "an empty cart that's collected late doesn't make a busy ward look quiet" {
  var hospital = out_of_sheets_in_a_day()
  move(edit hospital, 120, 1, :pickup, unused: Counts(0, 10))
  move(edit hospital, 120, 2, :ward(1))
  expect rates(hospital) == (44.0, 10.0)
  expect forecast(hospital, 1).sheets.runs_out() == hour(120) + 21h + 49m + 5s
}

test "a ward's time counts again from the delivery that ends its wait" {
  var hospital = out_of_sheets_in_a_day()
  move(edit hospital, 48, 2, :ward(1))
  move(edit hospital, 72, 1, :pickup, unused: Counts(0, 10))
  move(edit hospital, 72, 2, :pickup, unused: Counts(20, 50))
  expect rates(hospital) == (30.0, 20.0)
}

test "a steady ward's real use is learned, however long it's left with nothing" (
  period: Hours,
  waits: [u8; 12],
) {
  // Each cart's last piece is out of reach, so no tenth is added.
  var hospital = well_stocked(24), now = 0
  for wait in waits {
    move(edit hospital, now, 1, :ward(1), counted: Counts(period + 1, period + 1))
    hospital.apply(:count_ward(1, Counts {}), hour(now + period))
    now += period + wait
    bring_back(edit hospital, now, 1, Counts(period, period))
    expect_real_use(hospital)
  }
}

test "a wait with any dates takes no time from the carts that come after it" (from: i16, to: i16) {
  var hospital = well_stocked(0)
  hospital.apply(:count_ward(1, Counts {}), hour(from))
  hospital.apply(:count_ward(1, Counts(5, 0)), hour(to))
  _ = work_steadily(edit hospital, 1, 24)
  expect_real_use(hospital)
}
