import json
import ./places { Place, Stage }
import ./scenes { hour, make_circuit, move, small_hospital, stocked_hospital }

expect carts_for(0.0, 36h) == 2
expect carts_for(2.5, 48h) == 6 and carts_for(2.6, 48h) == 7

test "before any circuit, carts are worked out from the guesses" {
  fleet = recommend(small_hospital())

  // Birch takes two loads of towels a day, and 2 × 1.5 days × 1.2 is 3.6.
  expect fleet.needs.map(need => need.carts) == [2, 4]
  expect fleet.linen == Counts(240, 360) and fleet.circuit is none
}

test "a ward goes by its own circuits once it has any, and by the hospital's until then" {
  var hospital = small_hospital()
  move(edit hospital, 10, 1, :ward(1))
  move(edit hospital, 34, 1, :pickup)
  move(edit hospital, 40, 1, :washing)
  move(edit hospital, 82, 1, :store)
  expect Stage.all.map(stage => timing.time_in(hospital.journal, stage) else 0s)
    == [10h, 24h, 6h, 42h, 0s]
  expect recommend(hospital).needs.map(need => (need.circuit, need.carts)) == [(72h, 4), (72h, 8)]

  move(edit hospital, 82, 1, :ward(2))
  move(edit hospital, 106, 1, :pickup)
  move(edit hospital, 107, 1, :washing)
  move(edit hospital, 112, 1, :store)
  expect recommend(hospital).needs.map(need => (need.circuit, need.carts)) == [(72h, 4), (30h, 2)]
  expect recommend(hospital).circuit == 51h
}

test "a circuit is the median of just the last 15" {
  var hospital = small_hospital()
  for hours in 1..=20 { make_circuit(edit hospital, 1, hours * 100, hours) }

  // Those took from 6 to 20 hours. One more or one fewer would move the median by half an hour.
  expect recommend(hospital).needs.map(need => need.circuit) == [13h, 13h]

  // Another ward's circuit pushes one out of the hospital's 15, but not out of Alder's.
  make_circuit(edit hospital, 2, 2100, 500)
  expect recommend(hospital).needs.map(need => need.circuit) == [13h, 500h]
  expect recommend(hospital).circuit == 14h
}

test "a ward's loads go by whichever item fills more carts, and a removed ward needs none" {
  var hospital = small_hospital()
  hospital.apply(:set_full_load(Counts(10, 20)), hour(0))
  hospital.apply(:edit_ward(1, "Alder", each(Counts(1000, 1500), Counts(900, 2000))), hour(0))
  hospital.apply(:close_ward(2), hour(0))

  // 100 loads × 1.5 days × 1.2
  expect recommend(hospital).carts == 180
}

test "80 busy wards with circuits of four days need 960 carts" {
  set_time_limit(120s)
  var hospital = stocked_hospital(0, shelf: Counts(40_000, 60_000), carts: 1000)
  for ward in 1..=80 {
    hospital.apply(:add_ward("Ward {ward}", Counts(96, 96)), hour(0))
  }

  // Every 10 hours a ward gets the next of its 10 carts, and nearly empties it.
  stops: List<(Int, Place)> = [(10, Place.pickup), (12, Place.washing), (96, Place.store)]
  for now in 0..=240 by 2 {
    for ward in 1..=80 {
      for (age, to) in stops + [(0, Place.ward(ward))] {
        if now < age or (now - age) % 10 != 0 { continue }
        cart = ward + 80 * ((now - age) / 10 % 10)
        move(
          edit hospital,
          now,
          cart,
          to,
          unused: if to is :pickup { Counts(1, 20) } else { Counts {} },
        )
      }
    }
  }

  expect recommend(hospital).circuit == 96h and recommend(hospital).carts == 960
  expect json.encode(hospital).size < 1_400_000
}
