import ./linen { Counts }
import ./scenes { hour, monday_at_15, move, stocked_hospital, three_wards }

const alder = 1
const birch = 2
const cedar = 3
const full = Counts(40, 60)

fn round_of(hospital: Hospital, now: Int = monday_at_15, hours: Int = 24) -> Round {
  plan_round(hospital, dispatch.plan(hospital).ranking, hour(now), hour(now + hours))
}

fn stops(round: Round) -> List<(Int, WardId)> { round.deliveries.map(it => (it.cart, it.ward)) }

fn loads(round: Round) -> List<Counts> { round.deliveries.map(it => it.load) }

fn short(ward: WardId, hours: Int, item: linen.Item, cause: Cause) -> Short {
  Short { ward, shortage: Shortage { at: hour(monday_at_15 + hours), item }, cause }
}

test "the ward that runs out first is served until all last, and one that just lasts isn't" {
  var hospital = three_wards()
  round = round_of(hospital)
  expect stops(round) == [(1, birch), (2, cedar), (3, birch), (4, cedar)]
  expect loads(round) == [full, full, full, full] and round.short.is_empty()

  hospital.apply(:count_ward(alder, Counts(23, 24)), hour(monday_at_15))
  expect stops(round_of(hospital)) == stops(round) + [(5, alder)]
}

test "a ward that's left when the clean carts run out is short" {
  round = round_of(three_wards(carts: 3))
  expect stops(round) == [(1, birch), (2, cedar), (3, birch)]
  expect round.short == [short(cedar, 16, :sheets, :no_clean_cart)]
}

test "a ward is passed over once the store has none of what it lacks" {
  round = round_of(three_wards(shelf: Counts(500, 70), carts: each(3, 6)))
  expect stops(round) == [(1, birch), (2, cedar), (3, cedar)]
  expect loads(round) == [full, Counts(40, 10), Counts(40, 0)]
  expect round.short == [short(birch, 14, :towels, :no_linen)]
}

test "a ward isn't passed over once there's no clean cart, and the soonest short comes first" {
  round = round_of(three_wards(shelf: Counts(500, 60), carts: 1))
  expect round.short
    == [short(cedar, 6, :sheets, :no_clean_cart), short(birch, 14, :towels, :no_clean_cart)]
}

test "a delivery that was made with less than was planned is made up for" {
  var hospital = three_wards()
  move(edit hospital, monday_at_15, 1, :ward(birch), counted: Counts(40, 5))
  expect stops(round_of(hospital)) == [(2, birch), (3, cedar), (4, birch), (5, cedar)]
}

test "a tie goes to the ward that was added first, though the other was served first" {
  var hospital = stocked_hospital(0)
  for name in ["Alder", "Birch"] { hospital.apply(:add_ward(name, Counts(48, 0)), hour(0)) }
  hospital.apply(:count_ward(alder, Counts(40, 0)), hour(monday_at_15))
  expect stops(round_of(hospital)) == [(1, birch), (2, alder), (3, birch)]
}

test "a ward that's sent none of an item has still been out of it since it ran out" {
  var hospital = stocked_hospital(0, shelf: Counts(500, 0))
  hospital.apply(:add_ward("Alder", Counts(24, 24)), hour(0))
  hospital.apply(:count_ward(alder, Counts(1, 2)), hour(0))
  round = round_of(hospital)
  expect loads(round) == [Counts(40, 0)] and round.short == [short(alder, -4, :towels, :no_linen)]
}

test "a ward that uses nothing gets one cart if it has no linen, and a removed ward gets none" {
  var hospital = stocked_hospital(0)
  for name in ["Alder", "Birch"] { hospital.apply(:add_ward(name, Counts {}), hour(0)) }
  hospital.apply(:close_ward(alder), hour(0))
  expect stops(round_of(hospital)) == [(1, birch)]
}
