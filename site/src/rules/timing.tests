import json
import ./fleet { recommend }
import ./hospital { Change, Hospital }
import ./linen { Counts }
import ./places { Place }
import ./scenes {
  fill_journal, friday_at_15, hour, make_circuit, monday_at_15, move, only_alder, restored,
  small_hospital, tuesday_at_15,
}

fn times_of(hospital: Hospital) -> List<Duration> {
  circuits(hospital.journal).map(circuit => circuit.time)
}

fn stages_of(hospital: Hospital) -> List<Duration?> {
  [Stage.ward, :pickup, :washing].map(stage => time_in(hospital.journal, stage))
}

test "carts that overtake each other are each timed from their own departure" {
  var hospital = small_hospital()
  move(edit hospital, 0, 2, :ward(2))
  make_circuit(edit hospital, 1, 5, 10)
  for to in [Place.pickup, :washing, :store] { move(edit hospital, 50, 2, to) }
  expect recommend(hospital).needs.map(need => need.circuit) == [10h, 50h]
}

test "a circuit with a repair in it isn't timed, nor are its stages, but those around it are" {
  broken_at = each(Place.ward(1), :pickup, :washing)
  var hospital = small_hospital()
  make_circuit(edit hospital, 1, 0, 10)
  before = stages_of(hospital)
  move(edit hospital, 20, 1, :ward(1))
  for step, to in [Place.pickup, :washing, :store] {
    now = 100 + step * 100
    if hospital.books.place_of(1) != broken_at {
      move(edit hospital, now, 1, to)
      continue
    }

    if broken_at is :ward(_) {
      move(edit hospital, now, 1, :repair(:pickup))
    } else {
      hospital.apply(:send_for_repair(1), hour(now))
    }

    expect stages_of(hospital) == before
    hospital.apply(:return_from_repair(1), hour(now + 50))
    if broken_at is not :ward(_) { move(edit hospital, now + 60, 1, to) }
  }

  expect times_of(hospital) == [10h] and stages_of(hospital) == before
  make_circuit(edit hospital, 1, 400, 30)
  expect times_of(hospital) == [10h, 30h] and stages_of(hospital) == [0s, 0s, 20h]
}

test "a repair between two circuits spoils neither, and nor does another cart's" {
  var hospital = small_hospital()
  move(edit hospital, 0, 2, :ward(2))
  make_circuit(edit hospital, 1, 0, 10)
  hospital.apply(:send_for_repair(1), hour(10))
  hospital.apply(:return_from_repair(1), hour(90))
  for to in [Place.ward(1), :pickup, :washing] { move(edit hospital, 100, 1, to) }
  move(edit hospital, 110, 2, :repair(:pickup))
  move(edit hospital, 120, 1, :store)
  expect times_of(hospital) == [10h, 20h]
}

test "a circuit is still untimed once the start of its repair has dropped out of the journal" {
  var hospital = small_hospital()
  for to in [Place.ward(1), :repair(:pickup)] { move(edit hospital, 0, 1, to) }
  fill_journal(edit hospital, 1, filler: :count_ward(2, Counts {}))
  hospital.apply(:return_from_repair(1), hour(50))
  for to in [Place.washing, :store] { move(edit hospital, 60, 1, to) }
  expect times_of(hospital) == [] and stages_of(hospital) == [none, none, none]
}

test "a circuit is timed however many entries came since its start, and across a backup" {
  var hospital = only_alder(monday_at_15)
  fill_journal(edit hospital, monday_at_15)
  if each(false, true) { hospital = restored(hospital) }
  move(edit hospital, tuesday_at_15, 1, :pickup, unused: Counts(16, 36))
  move(edit hospital, tuesday_at_15 + 2, 1, :washing)
  move(edit hospital, friday_at_15, 1, :store)
  expect recommend(hospital).circuit == 96h and recommend(hospital).carts == 3
  expect stages_of(hospital) == [24h, 2h, 70h]
}

test "a circuit isn't timed, and nor are its stages, however many entries came since its repair" {
  var hospital = only_alder(monday_at_15)
  move(edit hospital, tuesday_at_15, 1, :pickup, unused: Counts(16, 36))
  for change in [Change.send_for_repair(1), :return_from_repair(1)] {
    hospital.apply(change, hour(tuesday_at_15))
  }

  fill_journal(edit hospital, tuesday_at_15)
  if each(false, true) { hospital = restored(hospital) }
  move(edit hospital, tuesday_at_15 + 2, 1, :washing)
  move(edit hospital, friday_at_15, 1, :store)
  expect recommend(hospital).circuit is none and stages_of(hospital) == [none, none, none]
}

test "an older save's circuit is timed if its start was still in the journal" {
  var hospital = only_alder(monday_at_15)
  saved = json.encode(hospital)
  expect saved.contains(`,"unfinished":[]`)
  hospital = json.decode<Hospital>(saved.replace(`,"unfinished":[]`, ""))
  fill_journal(edit hospital, monday_at_15)
  for to in [Place.pickup, :washing, :store] { move(edit hospital, friday_at_15, 1, to) }
  expect times_of(hospital) == [96h]
}

test "a circuit whose start an earlier version dropped isn't timed, but its later stages are" {
  var hospital = only_alder(monday_at_15)
  fill_journal(edit hospital, monday_at_15)
  hospital = json.decode<Hospital>(json.encode(hospital).replace("unfinished", "skipped"))
  move(edit hospital, tuesday_at_15, 1, :pickup)
  move(edit hospital, tuesday_at_15 + 2, 1, :washing)
  move(edit hospital, friday_at_15, 1, :store)
  expect times_of(hospital) == [] and stages_of(hospital) == [24h, 2h, 70h]
}
