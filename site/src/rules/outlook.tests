import ./scenes { hour, move, small_hospital }

test "a ward doesn't miss an item that it never uses" {
  var hospital = small_hospital()
  hospital.apply(:edit_ward(1, "Alder", Counts(0, 24)), hour(0))
  move(edit hospital, 0, 1, :ward(1), counted: Counts(0, 10))
  expect forecast(hospital, 1).shortage == Shortage { at: hour(10), item: :towels }
}

test "a ward is due soon under 12 hours, and urgent under 4" {
  var hospital = small_hospital()
  move(edit hospital, 0, 1, :ward(1))
  alder = forecast(hospital, 1)
  expect [28, 29, 36, 37, 40].map(hours => alder.urgency(hour(hours)))
    == [:stocked, :soon, :soon, :urgent, :out]
}
