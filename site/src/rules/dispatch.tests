import ./outlook { Shortage }
import ./scenes { hour, move, small_hospital }

fn go_round(edit hospital: Hospital, at: Int, cart: Int, load: Counts) {
  move(edit hospital, at, cart, :ward(1), counted: load)
  move(edit hospital, at, cart, :pickup, counted: load, unused: load)
  for to in [Place.washing, :store] { move(edit hospital, at, cart, to, counted: load) }
}

test "the ward that runs out first is served first, though it has more linen and had it later" {
  var hospital = small_hospital()
  move(edit hospital, 0, 1, :ward(1), counted: Counts(20, 30))
  move(edit hospital, 1, 2, :ward(2))
  planned = plan(hospital)
  expect planned.ranking.map(ranked => ranked.name) == ["Birch", "Alder"]
  expect planned.ranking[0].shortage == Shortage { at: hour(13), item: :towels }
  expect planned.ranking[1].shortage == Shortage { at: hour(20), item: :sheets }
  expect planned.advice == :deliver(Delivery { ward: 2, cart: 3, load: Counts(40, 60) })
}

test "of two wards that are out, the one that has been out longer comes first" {
  var hospital = small_hospital()
  expect plan(hospital).ranking[0].name == "Alder"
  go_round(edit hospital, 1, 1, Counts(40, 60))
  expect plan(hospital).ranking[0].name == "Birch"
}

test "the cart that has waited longest goes, unless the shelf can't fill it" {
  var hospital = small_hospital()
  go_round(edit hospital, 1, 1, Counts(38, 60))
  expect plan(hospital).advice == :deliver(Delivery { ward: 2, cart: 2, load: Counts(40, 60) })
  hospital.apply(:write_off(Counts(161, 0)), hour(1))
  expect plan(hospital).advice == :deliver(Delivery { ward: 2, cart: 1, load: Counts(39, 60) })
}

test "a ward that uses nothing comes last while it has linen, and is out without any" {
  var hospital = small_hospital()
  hospital.apply(:edit_ward(1, "Alder", Counts {}), hour(0))
  move(edit hospital, 0, 2, :ward(2))
  expect plan(hospital).ranking[0].name == "Alder"
  move(edit hospital, 0, 1, :ward(1))
  expect plan(hospital).ranking[1].shortage is none
}

test "a ward that uses nothing has only been out since its last piece went" {
  var hospital = small_hospital()
  hospital.apply(:edit_ward(1, "Alder", Counts {}), hour(0))
  move(edit hospital, 0, 1, :ward(1), counted: Counts(0, 10))
  move(edit hospital, 0, 2, :ward(2))
  move(edit hospital, 20, 1, :pickup, counted: Counts(0, 10), unused: Counts(0, 10))

  // Alder has never had a sheet, but it still had towels when Birch ran out.
  ranking = plan(hospital).ranking
  expect ranking.map(ranked => ranked.name) == ["Birch", "Alder"]
  expect ranking[0].shortage == Shortage { at: hour(12), item: :towels }
  expect ranking[1].shortage == Shortage { at: hour(20), item: :towels }
}

test "a ward doesn't miss an item that it never uses" {
  var hospital = small_hospital()
  hospital.apply(:edit_ward(1, "Alder", Counts(0, 24)), hour(0))
  move(edit hospital, 0, 1, :ward(1), counted: Counts(0, 10))
  expect forecast(hospital, 1).shortage == Shortage { at: hour(10), item: :towels }
}

test "the advice says what's lacking when there can be no delivery" {
  var hospital = Hospital()
  expect plan(hospital).advice is :no_wards
  hospital.apply(:add_ward("Alder", Counts(1, 1)), hour(0))
  expect plan(hospital).advice is :no_clean_cart
  hospital.apply(:add_cart, hour(0))
  expect plan(hospital).advice is :no_linen(:sheets)
}

test "a ward is due soon under 12 hours, and urgent under 4" {
  var hospital = small_hospital()
  move(edit hospital, 0, 1, :ward(1))
  alder = forecast(hospital, 1)
  expect [28, 29, 36, 37, 40].map(hours => alder.urgency(hour(hours)))
    == [:stocked, :soon, :soon, :urgent, :out]
}
