import ./dispatch
import ./fleet
import ./hospital { Change }
import ./linen { Counts }
import ./outlook { Shortage }
import ./places { Place }
import ./round { plan_round }
import ./scenes { hour, move, sheets_missing, small_hospital }

const digits = ascii_set("0123456789")

fn worked_hospital() -> Hospital {
  var hospital = small_hospital()
  for cart in [1, 2] { move(edit hospital, 1, cart, :ward(1)) }
  move(edit hospital, 9, 1, :pickup, counted: Counts(38, 59), unused: Counts(5, 6))
  hospital.apply(:count_ward(1, Counts(30, 30)), hour(10))
  hospital.apply(:add_round_time(420), hour(10))
  hospital
}

// Works out the page's figures, and makes the changes that add to a total. None of it may panic.
fn expect_to_work(take hospital: Hospital) {
  expect fleet.recommend(hospital).carts >= 4 and hospital.books.ledger.worst_place() is not none
  for leak in hospital.books.ledger.leaks() { expect leak.tally.handled.total() > 0 }
  for ward in dispatch.plan(hospital).ranking {
    expect (ward.sheets.levels + ward.towels.levels).all(level => level.pieces.to_int() is not none)
  }

  for to in [Place.washing, :store] { move(edit hospital, 11, 1, to) }
  for change in [Change.add_cart, :add_ward("Cedar", Counts {})] {
    hospital.apply(change, hour(11))
  }
}

test "whichever number in a backup is huge, it's turned down or does no harm" {
  saved = json.encode(worked_hospital())
  for at in 1..saved.size {
    if not saved[at].is_digit() or saved[at - 1].is_digit() { continue }
    damaged = "{saved[..at]}{Int.max_value()}{saved[saved.bytes.skip(at, digits)..]}"
    if read(damaged) is some(hospital) { expect_to_work(hospital) }
  }
}

test "every backup that the page can make is read back" (changes: List<Change>) {
  var hospital = worked_hospital()
  most = Counts(999_999, 999_999)
  largest = [Change.put_into_service(most), :set_full_load(most), :add_ward("Cedar", most)]
  for change in largest { hospital.apply(change, hour(11)) }
  move(edit hospital, 11, 3, :ward(3), counted: most)
  for change in changes {
    hospital.apply(change, hour(12)) catch _ {}
  }

  expect read(json.encode(hospital)) == hospital
}

// The page wrote this before carts kept their shortfalls. Cart 1 left Alder 36 sheets short and is
// at soiled pickup. Cart 2 left Birch 10 short, and is in washing after 6 were found at pickup.
const backup_before_shortfalls: Str = embed "backup_before_shortfalls.json"

test "an older backup keeps its losses, and a later find cancels what's left of a shortfall" {
  var hospital = read(backup_before_shortfalls) else panic("it can't be read")
  expect sheets_missing(hospital) == [36, 10, -6, 0]
  move(edit hospital, 3, 1, :washing, counted: Counts(38, 60))
  expect sheets_missing(hospital) == [2, 10, -6, 0]
  move(edit hospital, 3, 2, :store, counted: Counts(41, 60))
  expect sheets_missing(hospital) == [2, 6, -6, -1]
}

test "a repair doesn't make an older backup's cart forget its shortfalls" {
  var hospital = read(backup_before_shortfalls) else panic("it can't be read")
  for change in [Change.send_for_repair(1), :return_from_repair(1)] {
    hospital.apply(change, hour(3))
  }

  move(edit hospital, 3, 1, :washing, counted: Counts(38, 60))
  expect sheets_missing(hospital) == [2, 10, -6, 0]
}

// The page wrote this before it planned rounds, and gave the forecasts below. Cart 3 has come back
// from Alder with no sheets unused, and Birch has been counted.
const backup_before_rounds: Str = embed "backup_before_rounds.json"

test "a backup from before rounds has the same books and forecasts, and no round times" {
  hospital = read(backup_before_rounds) else panic("it can't be read")
  expect hospital.books.in_loop() == Counts(198, 300) and sheets_missing(hospital) == [2, 0, 0, 0]
  expect dispatch.plan(hospital).ranking.map(ranked => (ranked.ward, ranked.shortage)) == [
    (2, some(Shortage { at: hour(8), item: :towels })),
    (1, some(Shortage { at: hour(11) + 49m + 5s, item: :sheets })),
  ]
  expect hospital.timetable.times.is_empty() and hospital.timetable.margin_hours == 8
  expect hospital.journal.needs_count(1) and not hospital.journal.needs_count(2)
}

test "a backup is turned down if its round times or its margin break their rules" {
  saved = json.encode(worked_hospital())
  expect read(saved.replace("[420]", "[0,420,1439]")) is not none
  for times in ["[420,420]", "[420,0]", "[1440]", "[1,2,3,4,5,6,7,8,9,10,11,12,13]"] {
    expect read(saved.replace("[420]", times)) is none
  }

  expect read(saved.replace(`"margin_hours":8`, `"margin_hours":25`)) is none
}

// The page wrote this before carts could be repaired, and gave the figures below. It has a cart at
// every stage.
const backup_before_repairs: Str = embed "backup_before_repairs.json"

test "a backup from before repairs has the same books, forecasts and round" {
  hospital = read(backup_before_repairs) else panic("it can't be read")
  expect hospital.books.carts.values().map(cart => cart.place)
    == [Place.washing, :ward(2), :pickup, :ward(1), :store, :store, :store]
  expect hospital.books.in_loop() == Counts(496, 498) and sheets_missing(hospital) == [3, 0, 0, 0]

  ranking = dispatch.plan(hospital).ranking
  expect ranking.map(ranked => (ranked.ward, ranked.shortage)) == [
    (2, some(Shortage { at: hour(20), item: :towels })),
    (3, some(Shortage { at: hour(22) + 41m + 44s, item: :sheets })),
    (1, some(Shortage { at: hour(53) + 32m + 44s, item: :sheets })),
  ]

  planned = plan_round(hospital, ranking, hour(22), hour(46))
  expect planned.deliveries.map(it => (it.cart, it.ward)) == [(5, 2), (6, 3), (7, 3)]
  expect planned.collections.map(it => it.cart) == [2]
  expect planned.short.map(it => (it.ward, it.shortage.at))
    == [(2, hour(34)), (3, hour(43) + 33m + 55s)]

  // That page didn't list Alder, whose cart came back part full, but the collection is recorded.
  expect planned.counts == [3, 1]
}
