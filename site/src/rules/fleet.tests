import json
import ./backups
import ./hospital { Change }
import ./journal
import ./places { Place, Stage }
import ./scenes {
  fill_journal, friday_at_15, hour, make_circuit, monday_at_15, move, only_alder, restored,
  small_hospital, stocked_hospital, tuesday_at_15,
}

expect carts_for(0.0, 36h) == 2
expect carts_for(2.5, 48h) == 6 and carts_for(2.6, 48h) == 7

test "before any circuit, carts are worked out from the guesses" {
  fleet = recommend(small_hospital())

  // Birch takes two loads of towels a day, and 2 × 1.5 days × 1.2 is 3.6.
  expect fleet.needs.map(need => need.carts) == [2, 4]
  expect fleet.linen == Counts(240, 360) and fleet.circuit is none
}

test "a ward goes by its own circuits once it has any, and by the hospital's until then" {
  var hospital = small_hospital()
  move(edit hospital, 10, 1, :ward(1))
  move(edit hospital, 34, 1, :pickup)
  move(edit hospital, 40, 1, :washing)
  move(edit hospital, 82, 1, :store)
  expect Stage.all.map(stage => timing.time_in(hospital.journal, stage) else 0s)
    == [10h, 24h, 6h, 42h, 0s]
  expect recommend(hospital).needs.map(need => (need.circuit, need.carts)) == [(72h, 4), (72h, 8)]

  move(edit hospital, 82, 1, :ward(2))
  move(edit hospital, 106, 1, :pickup)
  move(edit hospital, 107, 1, :washing)
  move(edit hospital, 112, 1, :store)
  expect recommend(hospital).needs.map(need => (need.circuit, need.carts)) == [(72h, 4), (30h, 2)]
  expect recommend(hospital).circuit == 51h
}

test "a circuit is the median of just the last 15" {
  var hospital = small_hospital()
  for hours in 1..=20 { make_circuit(edit hospital, 1, hours * 100, hours) }

  // Those took from 6 to 20 hours. One more or one fewer would move the median by half an hour.
  expect recommend(hospital).needs.map(need => need.circuit) == [13h, 13h]

  // Another ward's circuit pushes one out of the hospital's 15, but not out of Alder's.
  make_circuit(edit hospital, 2, 2100, 500)
  expect recommend(hospital).needs.map(need => need.circuit) == [13h, 500h]
  expect recommend(hospital).circuit == 14h
}

test "carts that overtake each other are each timed from their own departure" {
  var hospital = small_hospital()
  move(edit hospital, 0, 2, :ward(2))
  make_circuit(edit hospital, 1, 5, 10)
  for to in [Place.pickup, :washing, :store] { move(edit hospital, 50, 2, to) }
  expect recommend(hospital).needs.map(need => need.circuit) == [10h, 50h]
}

test "a ward's loads go by whichever item fills more carts, and a removed ward needs none" {
  var hospital = small_hospital()
  hospital.apply(:set_full_load(Counts(10, 20)), hour(0))
  hospital.apply(:edit_ward(1, "Alder", each(Counts(1000, 1500), Counts(900, 2000))), hour(0))
  hospital.apply(:close_ward(2), hour(0))

  // 100 loads × 1.5 days × 1.2
  expect recommend(hospital).carts == 180
}

fn times_of(hospital: Hospital) -> List<Duration> {
  timing.circuits(hospital.journal).map(circuit => circuit.time)
}

fn stages_of(hospital: Hospital) -> List<Duration?> {
  [Stage.ward, :pickup, :washing].map(stage => timing.time_in(hospital.journal, stage))
}

test "a circuit with a repair in it isn't timed, nor are its stages, but those around it are" {
  broken_at = each(Place.ward(1), :pickup, :washing)
  var hospital = small_hospital()
  make_circuit(edit hospital, 1, 0, 10)
  before = stages_of(hospital)
  move(edit hospital, 20, 1, :ward(1))
  for step, to in [Place.pickup, :washing, :store] {
    now = 100 + step * 100
    if hospital.books.place_of(1) != broken_at {
      move(edit hospital, now, 1, to)
      continue
    }

    if broken_at is :ward(_) {
      move(edit hospital, now, 1, :repair(:pickup))
    } else {
      hospital.apply(:send_for_repair(1), hour(now))
    }

    expect stages_of(hospital) == before
    hospital.apply(:return_from_repair(1), hour(now + 50))
    if broken_at is not :ward(_) { move(edit hospital, now + 60, 1, to) }
  }

  expect times_of(hospital) == [10h] and stages_of(hospital) == before
  make_circuit(edit hospital, 1, 400, 30)
  expect times_of(hospital) == [10h, 30h] and stages_of(hospital) == [0s, 0s, 20h]
}

test "a repair between two circuits spoils neither, and nor does another cart's" {
  var hospital = small_hospital()
  move(edit hospital, 0, 2, :ward(2))
  make_circuit(edit hospital, 1, 0, 10)
  hospital.apply(:send_for_repair(1), hour(10))
  hospital.apply(:return_from_repair(1), hour(90))
  for to in [Place.ward(1), :pickup, :washing] { move(edit hospital, 100, 1, to) }
  move(edit hospital, 110, 2, :repair(:pickup))
  move(edit hospital, 120, 1, :store)
  expect times_of(hospital) == [10h, 20h]
}

test "a circuit is still untimed once the start of its repair has dropped out of the journal" {
  var hospital = small_hospital()
  for to in [Place.ward(1), :repair(:pickup)] { move(edit hospital, 0, 1, to) }
  fill_journal(edit hospital, 1, filler: :count_ward(2, Counts {}))
  hospital.apply(:return_from_repair(1), hour(50))
  for to in [Place.washing, :store] { move(edit hospital, 60, 1, to) }
  expect times_of(hospital) == [] and stages_of(hospital) == [none, none, none]
}

test "a circuit is timed however many entries came since its start, and across a backup" {
  var hospital = only_alder(monday_at_15)
  fill_journal(edit hospital, monday_at_15)
  if each(false, true) { hospital = restored(hospital) }
  move(edit hospital, tuesday_at_15, 1, :pickup, unused: Counts(16, 36))
  move(edit hospital, tuesday_at_15 + 2, 1, :washing)
  move(edit hospital, friday_at_15, 1, :store)
  expect recommend(hospital).circuit == 96h and recommend(hospital).carts == 3
  expect stages_of(hospital) == [24h, 2h, 70h]
}

test "a circuit isn't timed, and nor are its stages, however many entries came since its repair" {
  var hospital = only_alder(monday_at_15)
  move(edit hospital, tuesday_at_15, 1, :pickup, unused: Counts(16, 36))
  for change in [Change.send_for_repair(1), :return_from_repair(1)] {
    hospital.apply(change, hour(tuesday_at_15))
  }

  fill_journal(edit hospital, tuesday_at_15)
  if each(false, true) { hospital = restored(hospital) }
  move(edit hospital, tuesday_at_15 + 2, 1, :washing)
  move(edit hospital, friday_at_15, 1, :store)
  expect recommend(hospital).circuit is none and stages_of(hospital) == [none, none, none]
}

test "80 busy wards with circuits of four days need 960 carts" {
  set_time_limit(120s)
  var hospital = stocked_hospital(0, shelf: Counts(40_000, 60_000), carts: 1000)
  for ward in 1..=80 {
    hospital.apply(:add_ward("Ward {ward}", Counts(96, 96)), hour(0))
  }

  // Every 10 hours a ward gets the next of its 10 carts, and nearly empties it.
  stops: List<(Int, Place)> = [(10, Place.pickup), (12, Place.washing), (96, Place.store)]
  for now in 0..=240 by 2 {
    for ward in 1..=80 {
      for (age, to) in stops + [(0, Place.ward(ward))] {
        if now < age or (now - age) % 10 != 0 { continue }
        cart = ward + 80 * ((now - age) / 10 % 10)
        move(
          edit hospital,
          now,
          cart,
          to,
          unused: if to is :pickup { Counts(1, 20) } else { Counts {} },
        )
      }
    }
  }

  expect recommend(hospital).circuit == 96h and recommend(hospital).carts == 960
  expect json.encode(hospital).size < 1_400_000
}

test "an older save's circuit is timed if its start was still in the journal" {
  var hospital = only_alder(monday_at_15)
  saved = json.encode(hospital)
  expect saved.contains(`,"unfinished":[]`)
  hospital = json.decode<Hospital>(saved.replace(`,"unfinished":[]`, ""))
  fill_journal(edit hospital, monday_at_15)
  for to in [Place.pickup, :washing, :store] { move(edit hospital, friday_at_15, 1, to) }
  expect times_of(hospital) == [96h]
}
