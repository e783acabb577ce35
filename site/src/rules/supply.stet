// An estimate of the clean linen on a ward. Between counts, it falls at the ward's daily rate.
import ./books { CartNumber }
import ./days { day, days_between }
import ./hospital { Hospital }
import ./linen { Item, Pieces }
import ./places { WardId }
import ./steps { steps_on }

pub data Level { at: Moment, pieces: F64 }

// One item's level over time, as the corners of a line. The last is where it's expected to end up.
// `last_step` is the level after the ward's latest handover or count, and `reserve` is from then
// too.
pub type Supply {
  pub readonly levels: List<Level>,
  pub readonly per_day: F64,
  last_step: Level,
  reserve: F64,
} where levels.size > 0

pub fn estimate(hospital: Hospital, ward: WardId, item: Item, per_day: F64) -> Supply {
  start = Level { at: hospital.wards[ward].opened, pieces: 0.0 }
  var supply = Supply { levels: [start], per_day, last_step: start, reserve: 0.0 }

  // This is the linen that a count has shown to be off the carts.
  var reserve = 0.0

  // This goes by the order of the steps, since several can have the same time.
  var came_since_count = Set<CartNumber>()
  for (at, step) in steps_on(hospital, ward) {
    before = supply.use_until(at)
    reserve = min(reserve, before)
    pieces = match step {
      :delivered(_, load) => before + F64(load.get(item))
      :counted(clean, _) => F64(clean.get(item))
      :collected(_, unused, staying) => {
        // A cart that stays has at most what it came with, and at least what it would have if the
        // ward had used no other. A count that was taken since it came knows better than that.
        most = reserve + F64(staying.sum(cart => cart.load.get(item)))
        least = staying.filter(cart => came_since_count.has(cart.cart)).sum(cart => {
          supply.left_of(Level { at: cart.since, pieces: F64(cart.load.get(item)) }, at)
        })

        min(most, max(least, before - F64(unused.get(item))))
      }
    }

    if step is :delivered(cart, _) { came_since_count.add(cart) }
    if step is :counted(_, present) {
      came_since_count.clear()
      reserve = max(0.0, pieces - F64(present.sum(cart => cart.load.get(item))))
    }

    supply.levels.push(Level { at, pieces })
  }

  supply.last_step = supply.latest()
  supply.reserve = reserve
  if supply.runs_out() is some(at) and supply.latest().pieces > 0.0 {
    supply.levels.push(Level { at, pieces: 0.0 })
  }

  supply
}

fn Supply.latest(self) -> Level { @levels[@levels.size - 1] }

fn Supply.left_of(self, level: Level, at: Moment) -> F64 {
  max(0.0, level.pieces - @per_day * days_between(level.at, at))
}

// Extends the line to `at`, and returns what's left then.
fn Supply.use_until(edit self, at: Moment) -> F64 {
  pieces = @left_of(@latest(), at)
  if @latest().pieces > 0.0 and @runs_out() is some(end) and end < at {
    @levels.push(Level { at: end, pieces: 0.0 })
  }

  @levels.push(Level { at, pieces })
  pieces
}

pub fn Supply.left_at(self, at: Moment) -> F64 {
  level = @levels.last_where(level => level.at <= at) else return 0.0
  @left_of(level, at)
}

pub fn Supply.between(self, from: Moment, to: Moment) -> List<Level> {
  [Level { at: from, pieces: @left_at(from) }]
    + @levels.filter(level => from < level.at <= to)
    + [Level { at: to, pieces: @left_at(to) }]
}

// When the last piece goes, which may be in the past. It's none if some is left and none is used.
pub fn Supply.runs_out(self) -> Moment? {
  last_stocked = @levels.find_last_where(level => level.pieces > 0.0) else -1

  // The first empty level needn't be the earliest, since a clock can be put back.
  if @levels[last_stocked + 1..].min_by(level => level.at) is some(empty) { return empty.at }
  if @per_day == 0.0 { return none }

  seconds = @latest().pieces / @per_day * day.float_seconds()
  @latest().at + try Duration.from_float_seconds(seconds.round())
}

// What a handover at `at` would start from.
fn Supply.held_at(self, at: Moment) -> F64 { @left_of(@last_step, at) }

fn Supply.reserve_at(self, at: Moment) -> F64 { min(@reserve, @held_at(at)) }

// What the ward has beyond its reserve and what its `newer` carts came with. It's rounded, so that
// a float's last digit can't turn nothing into something, or one piece into less.
pub fn Supply.share_at(self, at: Moment, newer: Pieces) -> F64 {
  (max(0.0, @held_at(at) - @reserve_at(at) - F64(newer)) * 1e6).round() / 1e6
}

// The line from `at` on, if older carts left then with their shares.
pub fn Supply.after_collection(self, at: Moment, newer: Pieces) -> Supply {
  @restarted(at, min(@held_at(at), @reserve_at(at) + F64(newer)))
}

// The line from `at` on, if a cart came then with `load`.
pub fn Supply.after_delivery(self, at: Moment, load: Pieces) -> Supply {
  @restarted(at, @held_at(at) + F64(load))
}

fn Supply.restarted(self, at: Moment, pieces: F64) -> Supply {
  // A ward that had none, and still has none, has been out since it ran out.
  since = if pieces == 0.0 and @runs_out() is some(end) { min(end, at) } else { at }
  level = Level { at: since, pieces }
  Supply { levels: [level], per_day: @per_day, last_step: level, reserve: @reserve_at(at) }
}
