import ./places { Stage }
import ./scenes { move, small_hospital }

expect carts_for(0.0, 36h) == 2
expect carts_for(2.5, 48h) == 6 and carts_for(2.6, 48h) == 7

test "before any circuit, carts are worked out from the guesses" {
  fleet = recommend(small_hospital())

  // Birch takes two loads of towels a day, and 2 × 1.5 days × 1.2 is 3.6.
  expect fleet.needs.map(need => need.carts) == [2, 4]
  expect fleet.linen == Counts(240, 360) and fleet.circuit is none
}

test "a ward goes by its own circuits once it has any, and by the hospital's until then" {
  var hospital = small_hospital()
  move(edit hospital, 10, 1, :ward(1))
  move(edit hospital, 34, 1, :pickup)
  move(edit hospital, 40, 1, :washing)
  move(edit hospital, 82, 1, :store)
  expect Stage.all.map(stage => timing.time_in(hospital.journal, stage) else 0s)
    == [10h, 24h, 6h, 42h]
  expect recommend(hospital).needs.map(need => (need.circuit, need.carts)) == [(72h, 4), (72h, 8)]

  move(edit hospital, 82, 1, :ward(2))
  move(edit hospital, 106, 1, :pickup)
  move(edit hospital, 107, 1, :washing)
  move(edit hospital, 112, 1, :store)
  expect recommend(hospital).needs.map(need => (need.circuit, need.carts)) == [(72h, 4), (30h, 2)]
  expect recommend(hospital).circuit == 51h
}
