// How long carts take to go round, as learned from the journal.
import ./books { CartNumber }
import ./journal { Journal }
import ./places { Stage, WardId }

const sample_size = 15

// A circuit lasts from leaving the clean store to coming back to it.
pub data Circuit { ward: WardId, time: Duration }

// The finished circuits, in the order that they ended.
pub fn circuits(journal: Journal) -> List<Circuit> {
  var departures = Map<CartNumber, (WardId, Moment)>(), finished = List<Circuit>()
  for entry in journal.entries {
    :moved(move) = entry.event else continue
    if move.to is :ward(ward) { departures[move.cart] = (ward, entry.at) }
    if move.to is :store and departures.get(move.cart) is some((ward, left)) {
      finished.push(Circuit { ward, time: entry.at - left })
    }
  }

  finished
}

pub fn time_in(journal: Journal, stage: Stage) -> Duration? {
  var times = List<Duration>()
  for entry in journal.entries {
    if entry.event is :moved(move) and move.from.stage() == stage {
      times.push(entry.at - move.since)
    }
  }

  typical(times)
}

// The median of the latest times, so that one forgotten cart doesn't skew it.
pub fn typical(times: [Duration]) -> Duration? {
  if times.is_empty() { return none }
  latest = times[max(0, times.size - sample_size)..].sorted()
  max((latest[(latest.size - 1) / 2] + latest[latest.size / 2]) / 2, 0s)
}

expect typical([]) is none
expect typical([9h, 200h, 1h]) == 9h and typical([4h, 2h]) == 3h
expect typical(List.filled(20, 9h) + List.filled(8, 1h)) == 1h

// A clock that's put back can make a time negative.
expect typical([-3h]) == 0s
