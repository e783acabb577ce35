// The timing against a plain model of README.md's rules, which forgets nothing. It doesn't read the
// journal, so keep the two apart.
import json
import random
import ./books { CartNumber }
import ./hospital { Hospital }
import ./journal { Journal }
import ./places { Place, Stage, WardId }
import ./scenes { fill_journal, hour, move, small_hospital }
import ./timing { Circuit, circuits, time_in, typical }

// One cart's way round. `end` is the number of its return's entry, and how long it took.
data Trip { ward: WardId, left: Int, has_repair: Bool = false, end: (Int, Duration)? = none }

data Stop { entry: Int, trip: Int, stage: Stage, time: Duration }

// `entries` counts all that were ever made, and `latest` has each cart's latest trip.
data Diary {
  entries: Int = 0,
  trips: List<Trip> = [],
  stops: List<Stop> = [],
  latest: Map<CartNumber, Int> = Map(),
}

fn Diary.move_a_cart(edit self, edit hospital: Hospital, now: Int, edit dice: random.Rng) {
  number = 1 + dice.below(4)
  (cart, is_broken) = (copy hospital.books.carts[number], dice.below(9) == 0)
  @entries += 1
  if cart.place is :repair(_) {
    return hospital.apply(:return_from_repair(number), hour(now))
  }

  if is_broken and cart.place is not :store { @trips[@latest[number]].has_repair = true }
  if is_broken and cart.place is not :ward(_) {
    return hospital.apply(:send_for_repair(number), hour(now))
  }

  next = [Place.ward(1 + dice.below(2)), :pickup, :washing, :store][Int(cart.place.stage())]
  to = if is_broken { Place.repair(:pickup) } else { next }
  move(edit hospital, now, number, to)
  if to is :ward(ward) {
    @latest[number] = @trips.size
    @trips.push(Trip { ward, left: now })
  }

  trip = @latest[number]
  @stops.push(Stop {
    entry: @entries,
    trip,
    stage: cart.place.stage(),
    time: hour(now) - cart.since,
  })

  if to is :store {
    @trips[trip].end = (@entries, 1h * (now - @trips[trip].left))
  }
}

fn Diary.expect_agreement(self, journal: Journal) {
  ended = @trips.filter(trip => not trip.has_repair).filter_map(trip => {
    (entry, time) = try trip.end
    if entry > @entries - 3000 { (entry, Circuit { ward: trip.ward, time }) } else { none }
  })

  expect circuits(journal) == ended.sorted_by(it => it.0).map(it => it.1)
  timed = @stops.filter(stop => stop.entry > @entries - 3000 and not @trips[stop.trip].has_repair)
  for stage in Stage.all {
    times = timed.filter(stop => stop.stage == stage).map(stop => stop.time)
    expect time_in(journal, stage) == typical(times)
  }
}

test "a circuit is timed just while its return is in the journal, unless it had a repair" {
  set_time_limit(120s)
  var dice = random.new(each(0..20)), hospital = small_hospital(), diary = Diary {}, now = 0
  for _ in 0..4 {
    for _ in 0..40 {
      now += dice.below(30)
      diary.move_a_cart(edit hospital, now, edit dice)
      diary.expect_agreement(hospital.journal)
    }

    // This leaves the last few steps in the journal, and the next push them out one at a time.
    kept = dice.below(30)
    fill_journal(edit hospital, now, kept: kept)
    diary.entries += 3000 - kept
    hospital = json.decode<Hospital>(json.encode(hospital))
  }
}
