// An estimate of the clean linen on a ward. Between counts, it falls at the ward's daily rate.
import ./books { CartNumber }
import ./days { day, days_between }
import ./hospital { Hospital }
import ./linen { Item, Pieces }
import ./places { WardId }
import ./steps { Visitor, steps_on }

pub data Level { at: Moment, pieces: F64 }

// What's left of a level at a later time, if nothing happens but use.
fn Level.run_down(self, per_day: F64, until: Moment) -> F64 {
  max(0.0, @pieces - per_day * days_between(@at, until))
}

// One item's level over time, as the corners of a line. The last is where it's expected to end up.
// `last_step` is the level after the ward's latest handover or count. `reserve` is the linen that a
// count has shown to be off the carts, as of that step.
pub type Supply {
  pub readonly levels: List<Level>,
  pub readonly per_day: F64,
  last_step: Level,
  reserve: F64,
} where levels.size > 0

pub fn estimate(hospital: Hospital, ward: WardId, item: Item, per_day: F64) -> Supply {
  start = Level { at: hospital.wards[ward].opened, pieces: 0.0 }
  var supply = Supply { levels: [start], per_day, last_step: start, reserve: 0.0 }

  // This goes by the order of the steps, since several can have the same time.
  var came_since_count = Set<CartNumber>()
  for (at, step) in steps_on(hospital, ward) {
    before = supply.use_until(at)
    match step {
      :delivered(cart, load) => {
        came_since_count.add(cart)
        supply.step_to(at, before + F64(load.get(item)))
      }
      :counted(clean, present) => {
        came_since_count.clear()
        supply.reserve = max(0.0, F64(clean.get(item)) - brought_by(present, item))
        supply.step_to(at, F64(clean.get(item)))
      }
      :collected(_, unused, staying) => {
        // A cart that stays has at most what it came with, and at least what it would have if the
        // ward had used no other. A count that was taken since it came knows better than that.
        most = supply.reserve + brought_by(staying, item)
        least = staying.filter(cart => came_since_count.has(cart.cart)).sum(cart => {
          Level { at: cart.since, pieces: F64(cart.load.get(item)) }.run_down(per_day, at)
        })

        supply.step_to(at, min(most, max(least, before - F64(unused.get(item)))))
      }
    }
  }

  if supply.last_step.pieces > 0.0 and supply.runs_out() is some(end) {
    supply.levels.push(Level { at: end, pieces: 0.0 })
  }

  supply
}

fn brought_by(carts: [Visitor], item: Item) -> F64 { F64(carts.sum(cart => cart.load.get(item))) }

// Extends the line to a step at `at`, and returns the level just before that step.
fn Supply.use_until(edit self, at: Moment) -> F64 {
  if @last_step.pieces > 0.0 and @runs_out() is some(end) and end < at {
    @levels.push(Level { at: end, pieces: 0.0 })
  }

  pieces = @before_next_step(at)
  @levels.push(Level { at, pieces })
  @reserve = min(@reserve, pieces)
  pieces
}

fn Supply.step_to(edit self, at: Moment, pieces: F64) {
  @last_step = Level { at, pieces }
  @levels.push(@last_step)
}

// What a handover or a count at `at` would start from. It goes on from the step that was entered
// last, even if that's dated later than `at`.
fn Supply.before_next_step(self, at: Moment) -> F64 { @last_step.run_down(@per_day, at) }

// What the line shows at any time, past or future.
pub fn Supply.left_at(self, at: Moment) -> F64 {
  level = @levels.last_where(level => level.at <= at) else return 0.0
  level.run_down(@per_day, at)
}

pub fn Supply.between(self, from: Moment, to: Moment) -> List<Level> {
  [Level { at: from, pieces: @left_at(from) }]
    + @levels.filter(level => from < level.at <= to)
    + [Level { at: to, pieces: @left_at(to) }]
}

// When the last piece goes, which may be in the past. It's none if some is left and none is used.
pub fn Supply.runs_out(self) -> Moment? {
  last_stocked = @levels.find_last_where(level => level.pieces > 0.0) else -1

  // The first empty level needn't be the earliest, since a clock can be put back.
  if @levels[last_stocked + 1..].min_by(level => level.at) is some(empty) { return empty.at }
  if @per_day == 0.0 { return none }

  seconds = @last_step.pieces / @per_day * day.float_seconds()
  @last_step.at + try Duration.from_float_seconds(seconds.round())
}

fn Supply.reserve_at(self, at: Moment) -> F64 { min(@reserve, @before_next_step(at)) }

// What the ward has beyond its reserve and what its `newer` carts came with. It's rounded, so that
// a float's last digit can't turn nothing into something, or one piece into less.
pub fn Supply.share_at(self, at: Moment, newer: Pieces) -> F64 {
  (max(0.0, @before_next_step(at) - @reserve_at(at) - F64(newer)) * 1e6).round() / 1e6
}

// The line from `at` on, if older carts left then with their shares.
pub fn Supply.after_collection(self, at: Moment, newer: Pieces) -> Supply {
  @restarted(at, min(@before_next_step(at), @reserve_at(at) + F64(newer)))
}

// The line from `at` on, if a cart came then with `load`.
pub fn Supply.after_delivery(self, at: Moment, load: Pieces) -> Supply {
  @restarted(at, @before_next_step(at) + F64(load))
}

fn Supply.restarted(self, at: Moment, pieces: F64) -> Supply {
  // A ward that had none, and still has none, has been out since it ran out.
  since = if pieces == 0.0 and @runs_out() is some(end) { min(end, at) } else { at }
  level = Level { at: since, pieces }
  Supply { levels: [level], per_day: @per_day, last_step: level, reserve: @reserve_at(at) }
}
