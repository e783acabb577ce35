// Reading a backup, which may have been damaged or edited.
import json
import ./hospital { Hospital, max_count }
import ./linen { Counts }

// It would take a billion of the largest counts to reach this, and it leaves room to add to.
const max_total = 1_000_000_000_000_000

// Decoding checks the types' claims, but those don't bound the numbers.
pub fn read(text: Str) -> Hospital? {
  hospital = try json.try_decode<Hospital>(text)
  if not counts_in(hospital).all(count => Counts(max_count, max_count).covers(count)) {
    return none
  }

  if totals_in(hospital).any(total => total > max_total) { return none }
  hospital
}

// These are the counts that the forecasts and the cart numbers are worked out from.
fn counts_in(hospital: Hospital) -> List<Counts> {
  var counts: List<Counts> = [hospital.full_load]
  for _, ward in hospital.wards { counts.push(ward.guess) }
  for _, cart in hospital.books.carts { counts.push(cart.load) }
  for entry in hospital.journal.entries {
    if entry.event is :moved(move) { counts.extend([move.expected, move.counted, move.unused]) }
    if entry.event is :ward_counted(_, clean) { counts.push(clean) }
  }

  counts
}

// These are the numbers that later changes add to. The books' others are within the first two.
fn totals_in(hospital: Hospital) -> List<Int> {
  ledger = hospital.books.ledger
  var totals: List<Int> = [ledger.put_into_service.sheets, ledger.put_into_service.towels]
  for _, tally in ledger.tallies {
    for sum in [tally.handled, tally.lost, tally.found] { totals.extend([sum.sheets, sum.towels]) }
  }

  for _, cart in hospital.books.carts { totals.push(cart.circuits) }
  totals + hospital.wards.keys() + [hospital.books.next_number]
}
