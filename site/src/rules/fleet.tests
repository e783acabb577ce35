import ./places { Place, Stage }
import ./scenes { hour, move, small_hospital }

expect carts_for(0.0, 36h) == 2
expect carts_for(2.5, 48h) == 6 and carts_for(2.6, 48h) == 7

test "before any circuit, carts are worked out from the guesses" {
  fleet = recommend(small_hospital())

  // Birch takes two loads of towels a day, and 2 × 1.5 days × 1.2 is 3.6.
  expect fleet.needs.map(need => need.carts) == [2, 4]
  expect fleet.linen == Counts(240, 360) and fleet.circuit is none
}

test "a ward goes by its own circuits once it has any, and by the hospital's until then" {
  var hospital = small_hospital()
  move(edit hospital, 10, 1, :ward(1))
  move(edit hospital, 34, 1, :pickup)
  move(edit hospital, 40, 1, :washing)
  move(edit hospital, 82, 1, :store)
  expect Stage.all.map(stage => timing.time_in(hospital.journal, stage) else 0s)
    == [10h, 24h, 6h, 42h, 0s]
  expect recommend(hospital).needs.map(need => (need.circuit, need.carts)) == [(72h, 4), (72h, 8)]

  move(edit hospital, 82, 1, :ward(2))
  move(edit hospital, 106, 1, :pickup)
  move(edit hospital, 107, 1, :washing)
  move(edit hospital, 112, 1, :store)
  expect recommend(hospital).needs.map(need => (need.circuit, need.carts)) == [(72h, 4), (30h, 2)]
  expect recommend(hospital).circuit == 51h
}

fn go_round(edit hospital: Hospital, ward: WardId, from: Int, hours: Int) {
  for to in [Place.ward(ward), :pickup, :washing] { move(edit hospital, from, 1, to) }
  move(edit hospital, from + hours, 1, :store)
}

test "a circuit is the median of just the last 15" {
  var hospital = small_hospital()
  for hours in 1..=20 { go_round(edit hospital, 1, hours * 100, hours) }

  // Those took from 6 to 20 hours. One more or one fewer would move the median by half an hour.
  expect recommend(hospital).needs.map(need => need.circuit) == [13h, 13h]

  // Another ward's circuit pushes one out of the hospital's 15, but not out of Alder's.
  go_round(edit hospital, 2, 2100, 500)
  expect recommend(hospital).needs.map(need => need.circuit) == [13h, 500h]
  expect recommend(hospital).circuit == 14h
}

test "carts that overtake each other are each timed from their own departure" {
  var hospital = small_hospital()
  move(edit hospital, 0, 2, :ward(2))
  go_round(edit hospital, 1, 5, 10)
  for to in [Place.pickup, :washing, :store] { move(edit hospital, 50, 2, to) }
  expect recommend(hospital).needs.map(need => need.circuit) == [10h, 50h]
}

test "a ward's loads go by whichever item fills more carts, and a removed ward needs none" {
  var hospital = small_hospital()
  hospital.apply(:set_full_load(Counts(10, 20)), hour(0))
  hospital.apply(:edit_ward(1, "Alder", each(Counts(1000, 1500), Counts(900, 2000))), hour(0))
  hospital.apply(:close_ward(2), hour(0))

  // 100 loads × 1.5 days × 1.2
  expect recommend(hospital).carts == 180
}
