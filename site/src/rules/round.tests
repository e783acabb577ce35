import json
import ./linen { Counts }
import ./scenes {
  fill_journal, hour, monday_at_15, move, only_alder, stocked_hospital, three_wards, tuesday_at_7,
  unserved_alder,
}

const alder = 1
const birch = 2
const cedar = 3
const full = Counts(40, 60)

fn round_of(hospital: Hospital, now: Int = monday_at_15, hours: Int = 24) -> Round {
  plan_round(hospital, dispatch.plan(hospital).ranking, hour(now), hour(now + hours))
}

fn stops(round: Round) -> List<(Int, WardId)> { round.deliveries.map(it => (it.cart, it.ward)) }

fn loads(round: Round) -> List<Counts> { round.deliveries.map(it => it.load) }

fn collected(round: Round) -> List<Int> { round.collections.map(it => it.cart) }

fn short(ward: WardId, hours: Int, item: linen.Item, cause: Cause) -> Short {
  Short { ward, shortage: Shortage { at: hour(monday_at_15 + hours), item }, cause }
}

test "the ward that runs out first is served until all last, and one that just lasts isn't" {
  var hospital = three_wards()
  round = round_of(hospital)
  expect stops(round) == [(1, birch), (2, cedar), (3, birch), (4, cedar)]
  expect loads(round) == [full, full, full, full] and round.short.is_empty()

  hospital.apply(:count_ward(alder, Counts(23, 24)), hour(monday_at_15))
  expect stops(round_of(hospital)) == stops(round) + [(5, alder)]
}

test "a ward that's left when the clean carts run out is short" {
  round = round_of(three_wards(carts: 3))
  expect stops(round) == [(1, birch), (2, cedar), (3, birch)]
  expect round.short == [short(cedar, 16, :sheets, :no_clean_cart)]
}

test "a ward is passed over once the store has none of what it lacks" {
  round = round_of(three_wards(shelf: Counts(500, 70), carts: each(3, 6)))
  expect stops(round) == [(1, birch), (2, cedar), (3, cedar)]
  expect loads(round) == [full, Counts(40, 10), Counts(40, 0)]
  expect round.short == [short(birch, 14, :towels, :no_linen)]
}

test "a ward isn't passed over once there's no clean cart, and the soonest short comes first" {
  round = round_of(three_wards(shelf: Counts(500, 60), carts: 1))
  expect round.short
    == [short(cedar, 6, :sheets, :no_clean_cart), short(birch, 14, :towels, :no_clean_cart)]
}

test "a delivery that was made with less than was planned is made up for" {
  var hospital = three_wards()
  move(edit hospital, monday_at_15, 1, :ward(birch), counted: Counts(40, 5))
  expect stops(round_of(hospital)) == [(2, birch), (3, cedar), (4, birch), (5, cedar)]
}

test "a tie goes to the ward that was added first, though the other was served first" {
  var hospital = stocked_hospital(0)
  for name in ["Alder", "Birch"] { hospital.apply(:add_ward(name, Counts(48, 0)), hour(0)) }
  hospital.apply(:count_ward(alder, Counts(40, 0)), hour(monday_at_15))
  expect stops(round_of(hospital)) == [(1, birch), (2, alder), (3, birch)]
}

test "a ward that's sent none of an item has still been out of it since it ran out" {
  var hospital = stocked_hospital(0, shelf: Counts(500, 0))
  hospital.apply(:add_ward("Alder", Counts(24, 24)), hour(0))
  hospital.apply(:count_ward(alder, Counts(1, 2)), hour(0))
  round = round_of(hospital)
  expect loads(round) == [Counts(40, 0)] and round.short == [short(alder, -4, :towels, :no_linen)]
}

test "a ward that uses nothing gets one cart if it has no linen, and a removed ward gets none" {
  var hospital = stocked_hospital(0)
  for name in ["Alder", "Birch"] { hospital.apply(:add_ward(name, Counts {}), hour(0)) }
  hospital.apply(:close_ward(alder), hour(0))
  expect stops(round_of(hospital)) == [(1, birch)]
}

test "a cart is collected once its share of an item is under one piece" {
  var hospital = only_alder(monday_at_15 - 32)
  expect stops(round_of(hospital)) == [(2, alder)] and collected(round_of(hospital)) == []
  move(edit hospital, monday_at_15, 2, :ward(alder))

  // Its last sheet is begun seven hours on.
  expect collected(round_of(hospital, now: monday_at_15 + 7)) == []
  later = hour(monday_at_15 + 7) + 1s
  ranking = dispatch.plan(hospital).ranking
  expect collected(plan_round(hospital, ranking, later, later + 24h)) == [1]

  morning = round_of(hospital, now: tuesday_at_7, hours: 16)
  expect stops(morning) == [] and morning.collections == [Collection { ward: alder, cart: 1 }]
}

fn counted_at(clean: Counts, carts: Int) -> Round {
  var hospital = only_alder(monday_at_15 - 8, carts: carts)
  hospital.apply(:count_ward(alder, clean), hour(monday_at_15))
  round_of(hospital)
}

test "a used-up cart stays while its ward needs what else is on it" {
  out_now = [short(alder, 0, :sheets, :no_clean_cart)]
  (needed, empty) = (counted_at(Counts(0, 30), 1), counted_at(Counts(0, 0), 1))
  expect collected(needed) == [] and needed.short == out_now
  expect collected(empty) == [1] and empty.short == out_now

  replaced = counted_at(Counts(0, 30), 2)
  expect stops(replaced) == [(2, alder)] and collected(replaced) == [1] and replaced.short == []
}

test "a cart's share can go if what stays lasts to the cover time, and not if it's an hour less" {
  var hospital = only_alder(monday_at_15)
  move(edit hospital, monday_at_15, 2, :ward(alder), counted: Counts(40, 24))
  hospital.apply(:count_ward(alder, Counts(40, 50)), hour(monday_at_15))
  expect collected(round_of(hospital)) == [1] and collected(round_of(hospital, hours: 25)) == []
}

test "a ward's reserve isn't part of a cart's share" {
  var hospital = only_alder(monday_at_15 - 24)
  hospital.apply(:count_ward(alder, Counts(100, 100)), hour(monday_at_15 - 24))
  expect stops(round_of(hospital)) == [] and collected(round_of(hospital)) == []
  morning = round_of(hospital, now: tuesday_at_7, hours: 16)
  expect stops(morning) == [] and collected(morning) == [1]
}

test "a ward's carts are tried oldest first, up to the first that stays" {
  var hospital = only_alder(0)
  for cart in [3, 2] { move(edit hospital, 4 - cart, cart, :ward(alder)) }
  hospital.apply(:count_ward(alder, Counts(40, 180)), hour(monday_at_15))
  expect collected(round_of(hospital)) == [1, 3]

  // Cart 2 has no sheets left, but cart 1 brought none and is still full of towels.
  hospital = only_alder(0, load: Counts(0, 60))
  for cart in [2, 3] { move(edit hospital, cart, cart, :ward(alder)) }
  hospital.apply(:count_ward(alder, Counts(40, 180)), hour(monday_at_15))
  expect collected(round_of(hospital)) == []
}

test "of two carts that came at the same time, the one that was entered first is older" {
  var hospital = unserved_alder()
  move(edit hospital, 0, 6, :ward(alder), counted: Counts(10, 0))
  hospital.apply(:count_ward(alder, Counts {}), hour(0))
  expect stops(round_of(hospital, now: 0)) == [(1, alder)]
  expect collected(round_of(hospital, now: 0)) == [6]
  move(edit hospital, 0, 1, :ward(alder))
  expect collected(round_of(hospital, now: 0)) == [6]
}

test "an item that a ward doesn't use neither sends a cart back nor keeps it there" {
  (clean, carts) = each((Counts(0, 30), 0), (Counts(30, 0), 1))
  var hospital = only_alder(0, carts: 1)
  hospital.apply(:edit_ward(alder, "Alder", Counts(0, 24)), hour(0))
  hospital.apply(:count_ward(alder, clean), hour(monday_at_15))
  expect round_of(hospital).collections.size == carts
}

test "collections follow the board's ranking, and not what the deliveries leave" {
  var hospital = three_wards()
  for ward in [cedar, birch] { move(edit hospital, monday_at_15, ward, :ward(ward)) }
  hospital.apply(:count_ward(cedar, Counts {}), hour(monday_at_15))
  hospital.apply(:count_ward(birch, Counts {}), hour(monday_at_15 + 1))
  expect collected(round_of(hospital, now: monday_at_15 + 1, hours: 12)) == [cedar, birch]
}

test "no collection leaves a ward short unlisted, even after a count that's dated in the future" {
  var hospital = only_alder(0)
  move(edit hospital, 1, 2, :ward(alder))
  hospital.apply(:count_ward(alder, Counts(10, 10)), hour(100))
  expect round_of(hospital) == Round { deliveries: [], collections: [], counts: [], short: [] }
}

fn collected_on_tuesday(unused: Counts) -> Hospital {
  var hospital = only_alder(monday_at_15 - 32)
  move(edit hospital, monday_at_15, 2, :ward(alder))
  move(edit hospital, tuesday_at_7, 1, :pickup, unused: unused)
  hospital
}

test "a ward is listed for a count from any collection until it's counted" {
  var hospital = collected_on_tuesday(each(Counts(0, 12), Counts(12, 0), Counts(1, 12)))
  expect round_of(hospital, now: tuesday_at_7).counts == [alder]

  hospital.apply(:count_ward(alder, Counts(5, 60)), hour(tuesday_at_7))
  round = round_of(hospital, now: tuesday_at_7, hours: 16)
  expect round.counts == [] and stops(round) == [(3, alder)]
}

test "a count is listed whatever the cart brought or has left, but not for its delivery" {
  load = each(Counts(0, 60), Counts {})
  var hospital = only_alder(0, load: load)
  expect round_of(hospital).counts == []
  move(edit hospital, 1, 1, :pickup, counted: load, unused: load.at_most(each(Counts(0, 1), full)))
  expect round_of(hospital).counts == [alder]
}

test "counts follow the board's ranking, and only the ward's own count or its removal ends one" {
  var hospital = three_wards()
  for ward in [cedar, alder, birch] {
    move(edit hospital, monday_at_15, ward, :ward(ward))
    move(edit hospital, monday_at_15 + 1, ward, :pickup)
  }

  now = monday_at_15 + 1
  move(edit hospital, now, 4, :ward(birch))
  move(edit hospital, now, 4, :pickup, unused: full)
  expect round_of(hospital, now: now).counts == [birch, cedar, alder]

  hospital.apply(:count_ward(cedar, Counts {}), hour(now))
  hospital.apply(:close_ward(alder), hour(now))
  expect round_of(hospital, now: now).counts == [birch]
}

test "a full journal forgets neither a collection nor the count that followed it" {
  var hospital = collected_on_tuesday(each(Counts(0, 12), Counts(1, 12)))
  fill_journal(edit hospital, 30)
  hospital = json.decode<Hospital>(json.encode(hospital))
  expect round_of(hospital, now: 30).counts == [alder]

  hospital.apply(:count_ward(alder, full), hour(30))
  expect round_of(hospital, now: 30).counts == []
  fill_journal(edit hospital, 30)
  expect round_of(hospital, now: 30).counts == []
}
