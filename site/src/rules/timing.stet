// How long carts take to go round, as learned from the journal.
import ./books { CartNumber }
import ./journal { Journal, follow_circuit }
import ./places { Stage, WardId }

const sample_size = 15

// A circuit lasts from leaving the clean store to coming back to it.
pub data Circuit { ward: WardId, time: Duration }

// The circuits whose return is in the journal, in the order that they ended.
pub fn circuits(journal: Journal) -> List<Circuit> {
  var unfinished = copy journal.unfinished, timed = List<Circuit>()
  for entry in journal.entries {
    if follow_circuit(edit unfinished, entry) is some(:began(ward, left)) {
      timed.push(Circuit { ward, time: entry.at - left })
    }
  }

  timed
}

// A cart's time in one stage. `position` is that of the entry which ended it.
data Leg { position: Int, time: Duration }

// A repair spoils the earlier stages of its circuit too. So each leg is `pending` until its circuit
// ends, or the journal does.
pub fn time_in(journal: Journal, stage: Stage) -> Duration? {
  var unfinished = copy journal.unfinished, pending = Map<CartNumber, Leg>(), timed = List<Leg>()
  for position, entry in journal.entries {
    ended = follow_circuit(edit unfinished, entry)
    :moved(move) = entry.event else continue
    if move.from.stage() == stage {
      pending[move.cart] = Leg { position, time: entry.at - move.since }
    }

    if move.to is :store and pending.swap_remove(move.cart) is some(leg) {
      if ended is not some(:had_repair) { timed.push(leg) }
    }
  }

  for cart, leg in pending {
    if unfinished.get(cart) is not some(:had_repair) { timed.push(leg) }
  }

  typical(timed.sorted_by(leg => leg.position).map(leg => leg.time))
}

// The median of the latest times, so that one forgotten cart doesn't skew it.
pub fn typical(times: [Duration]) -> Duration? {
  if times.is_empty() { return none }
  latest = times[max(0, times.size - sample_size)..].sorted()
  max((latest[(latest.size - 1) / 2] + latest[latest.size / 2]) / 2, 0s)
}

expect typical([]) is none
expect typical([9h, 200h, 1h]) == 9h and typical([4h, 2h]) == 3h
expect typical(List.filled(20, 9h) + List.filled(8, 1h)) == 1h

// A clock that's put back can make a time negative.
expect typical([-3h]) == 0s
