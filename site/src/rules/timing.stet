// How long carts take to go round, as learned from the journal.
import ./books { CartNumber }
import ./journal { Journal, Move }
import ./places { Stage, WardId }

const sample_size = 15

// A circuit lasts from leaving the clean store to coming back to it.
pub data Circuit { ward: WardId, time: Duration }

// `circuit` tells a cart's circuits apart, by how many it had finished before.
data Leg { at: Moment, move: Move, circuit: Int }

// The journal's handovers, without those of a circuit that has a repair in it.
fn timed_legs(journal: Journal) -> List<Leg> {
  var legs = List<Leg>(), finished = Map<CartNumber, Int>(), broken = Set<(CartNumber, Int)>()
  for cart, circuit in journal.unfinished {
    if circuit is :had_repair { broken.add((cart, 0)) }
  }

  for entry in journal.entries {
    if entry.event.interrupted_cart() is some(cart) {
      broken.add((cart, finished.get(cart) else 0))
    }

    :moved(move) = entry.event else continue
    circuit = finished.get(move.cart) else 0
    legs.push(Leg { at: entry.at, move, circuit })
    if move.to is :store { finished[move.cart] = circuit + 1 }
  }

  if not broken.is_empty() {
    legs.retain(leg => not broken.has((leg.move.cart, leg.circuit)))
  }

  legs
}

// The circuits whose return is in the journal, in the order that they ended.
pub fn circuits(journal: Journal) -> List<Circuit> {
  var departures = Map<CartNumber, (WardId, Moment)>(), finished = List<Circuit>()
  for cart, circuit in journal.unfinished {
    if circuit is :began(ward, at) { departures[cart] = (ward, at) }
  }

  for leg in timed_legs(journal) {
    move = leg.move
    if move.to is :ward(ward) { departures[move.cart] = (ward, leg.at) }
    if move.to is :store and departures.get(move.cart) is some((ward, left)) {
      finished.push(Circuit { ward, time: leg.at - left })
    }
  }

  finished
}

pub fn time_in(journal: Journal, stage: Stage) -> Duration? {
  var times = List<Duration>()
  for leg in timed_legs(journal) {
    if leg.move.from.stage() == stage { times.push(leg.at - leg.move.since) }
  }

  typical(times)
}

// The median of the latest times, so that one forgotten cart doesn't skew it.
pub fn typical(times: [Duration]) -> Duration? {
  if times.is_empty() { return none }
  latest = times[max(0, times.size - sample_size)..].sorted()
  max((latest[(latest.size - 1) / 2] + latest[latest.size / 2]) / 2, 0s)
}

expect typical([]) is none
expect typical([9h, 200h, 1h]) == 9h and typical([4h, 2h]) == 3h
expect typical(List.filled(20, 9h) + List.filled(8, 1h)) == 1h

// A clock that's put back can make a time negative.
expect typical([-3h]) == 0s
