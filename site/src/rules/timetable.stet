// When a hospital's rounds are made, and how long each one has to cover.
import json { Json }
import locale
import time { TimeOfDay }
import ./refusal { Refusal }

// Claims write these numbers out on purpose, so that a slip here fails their proof.
pub const max_times = 12
pub const max_margin = 24

// A time of day on the page's local clock, in minutes since midnight.
pub type RoundTime = Int where 0 <= it < 24 * 60

pub fn round_time(time: TimeOfDay) -> RoundTime { time.hour * 60 + time.minute }

pub fn time_of_day(time: RoundTime) -> TimeOfDay {
  TimeOfDay { hour: time / 60, minute: time % 60, second: 0, ms: 0 }
}

pub type Timetable { pub readonly times: List<RoundTime> = [], pub readonly margin_hours: Int = 8 }
  claim @times.size <= 12 and 0 <= @margin_hours <= 24
  // The times are in order, and none is repeated.
  // allow(slow-guard): There are at most 12.
  claim every later in 0..@times.size {
    every earlier in 0..later { @times[earlier] < @times[later] }
  }

pub Timetable is Json

pub fn Timetable.new() -> Timetable { Timetable {} }

pub fn Timetable.add(edit self, time: RoundTime) {
  claim succeeds == (old @times.size < 12 and not old @times.has(time))
  claim if fails { identical(self, old self) }
  claim @margin_hours == old @margin_hours
  claim if succeeds {
    every other: RoundTime {
      @times.has(other) == (other == time or old @times.has(other))
    }
  }

  if @times.has(time) { fail Refusal.round_time_taken }
  if @times.size >= max_times { fail Refusal.too_many_round_times }
  @times.insert(@times.find_where(other => other > time) else @times.size, time)
}

pub fn Timetable.remove(edit self, time: RoundTime) {
  claim succeeds == old @times.has(time)
  claim if fails { identical(self, old self) }
  claim @margin_hours == old @margin_hours
  claim every other: RoundTime {
    @times.has(other) == (other != time and old @times.has(other))
  }

  _ = @times.remove(@times.find(time) else fail Refusal.no_such_round_time)
}

pub fn Timetable.set_margin(edit self, hours: Int) {
  claim succeeds == (0 <= hours <= 24)
  claim if fails { identical(self, old self) } else { @margin_hours == hours }
  claim @times == old @times

  if not (0 <= hours <= max_margin) { fail Refusal.margin_out_of_range }
  @margin_hours = hours
}

// A round has to see each ward through to the `next_round`, and on to the cover time, `until`.
pub data Cover { next_round: Moment, until: Moment }

// This is none until there's a round time.
pub fn Timetable.cover(self, now: Moment) -> Cover? {
  today = locale.local_date(now) else panic("the page has a time zone")

  // Late at night, tomorrow's only round may be within the hour.
  var rounds = List<Moment>()
  for days in 0..=2 {
    day = try today.plus_days(days)
    for time in @times {
      rounds.push(locale.moment_at(day, time_of_day(time)) else panic("the page has a time zone"))
    }
  }

  // A round that's due within the hour is the one that's being planned.
  next_round = try rounds.filter(round => round - now > 1h).min()
  Cover { next_round, until: next_round + 1h * @margin_hours }
}
