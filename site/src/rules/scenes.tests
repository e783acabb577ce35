// Helpers that set a hospital up for a test.
import json
import ./backups
import ./books { Count }
import ./hospital { Change, Handover, Hospital }
import ./journal { max_entries }
import ./linen { Counts }
import ./places { Place, WardId }

// Hour 0 is Monday at 9:00, when a page test's clock starts.
pub fn hour(hours: Int) -> Moment { Moment.from_seconds(1_803_891_600) + 1h * hours }

// With rounds at 7:00 and 15:00 and a margin of 8 hours, the cover time is a day after this.
pub const monday_at_15 = 6

pub const tuesday_at_7 = monday_at_15 + 16
pub const tuesday_at_15 = monday_at_15 + 24
pub const wednesday_at_7 = monday_at_15 + 40
pub const friday_at_15 = monday_at_15 + 96

// Ward 1 is Alder and ward 2 is Birch. Four empty carts are in the store, and there's plenty of
// linen.
pub fn small_hospital(opened: Int = 0) -> Hospital {
  var hospital = Hospital()
  hospital.apply(:add_ward("Alder", Counts(24, 24)), hour(opened))
  hospital.apply(:add_ward("Birch", Counts(24, 120)), hour(opened))
  hospital.apply(:put_into_service(Counts(200, 300)), hour(opened))
  for _ in 0..4 { hospital.apply(:add_cart, hour(opened)) }
  hospital
}

pub fn move(
  edit hospital: Hospital,
  at: Int,
  cart: Int,
  to: Place,
  counted: Counts = Counts(40, 60),
  unused: Counts = Counts {},
) {
  handover = Handover { cart, to, count: Count { pieces: counted }, unused }
  hospital.apply(:hand_over(handover), hour(at))
}

// Cart 1 goes all the way round by `ward`, and spends the whole time in washing.
pub fn make_circuit(edit hospital: Hospital, ward: WardId, from: Int, hours: Int) {
  for to in [Place.ward(ward), :pickup, :washing] { move(edit hospital, from, 1, to) }
  move(edit hospital, from + hours, 1, :store)
}

// Pushes every earlier entry out of the journal, but for the latest `kept`.
pub fn fill_journal(
  edit hospital: Hospital,
  at: Int,
  filler: Change = :put_into_service(Counts(1, 1)),
  kept: Int = 0,
) {
  for _ in kept..max_entries { hospital.apply(filler, hour(at)) }
}

pub fn restored(hospital: Hospital) -> Hospital {
  backups.read(json.encode(hospital)) else panic("it can't be read")
}

// Alder's first cart has just come back untouched after two days. Each ward has a new cart, and
// Alder has been counted at 1 sheet and 30 towels.
pub fn quiet_hospital(now: Int) -> Hospital {
  var hospital = small_hospital(opened: now - 48)
  move(edit hospital, now - 48, 1, :ward(1))
  move(edit hospital, now, 1, :pickup, unused: Counts(40, 60))
  move(edit hospital, now, 2, :ward(1))
  move(edit hospital, now, 3, :ward(2))
  hospital.apply(:count_ward(1, Counts(1, 30)), hour(now))
  hospital
}

// On Alder, on Birch, at soiled pickup and in washing.
pub fn sheets_missing(hospital: Hospital) -> List<Int> {
  [Place.ward(1), :ward(2), :pickup, :washing].map(
    place => hospital.books.ledger.tally(place).missing(:sheets)
  )
}

// The carts are empty in the store, rounds are at 7:00 and 15:00, and there are no wards.
pub fn stocked_hospital(opened: Int, shelf: Counts = Counts(500, 500), carts: Int = 6) -> Hospital {
  var hospital = Hospital()
  hospital.apply(:put_into_service(shelf), hour(opened))
  for _ in 0..carts { hospital.apply(:add_cart, hour(opened)) }
  for time in [7 * 60, 15 * 60] { hospital.apply(:add_round_time(time), hour(opened)) }
  hospital
}

// Alder, Birch and Cedar have just been counted, and have 24, 2 and 6 hours left.
pub fn three_wards(shelf: Counts = Counts(500, 500), carts: Int = 6) -> Hospital {
  var hospital = stocked_hospital(0, shelf: shelf, carts: carts)
  wards = [
    ("Alder", Counts(24, 24), Counts(24, 24)),
    ("Birch", Counts(24, 120), Counts(20, 10)),
    ("Cedar", Counts(96, 48), Counts(24, 48)),
  ]
  for index, (name, guess, clean) in wards {
    hospital.apply(:add_ward(name, guess), hour(0))
    hospital.apply(:count_ward(index + 1, clean), hour(monday_at_15))
  }

  hospital
}

// Alder is the only ward, and has had no cart yet.
pub fn unserved_alder(opened: Int = 0, carts: Int = 6) -> Hospital {
  var hospital = stocked_hospital(opened, carts: carts)
  hospital.apply(:add_ward("Alder", Counts(24, 24)), hour(opened))
  hospital
}

// Alder is the only ward, and cart 1 went there at the given hour.
pub fn only_alder(delivered: Int, carts: Int = 6, load: Counts = Counts(40, 60)) -> Hospital {
  var hospital = unserved_alder(opened: delivered, carts: carts)
  move(edit hospital, delivered, 1, :ward(1), counted: load)
  hospital
}
