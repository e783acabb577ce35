import messages
import ./hospital { Change }
import ./scenes { hour, small_hospital }

with Intl = messages.English { offset: 0s }

fn monday(hours: Int, minutes: Int = 0) -> Moment { hour(hours - 9) + 1m * minutes }

fn timetable(times: [RoundTime], margin: Int = 8) -> Timetable {
  var made = Timetable()
  for time in times { made.add(time) }
  made.set_margin(margin)
  made
}

test "the cover time is the first round that's more than an hour away, plus the margin" {
  twice = timetable([7 * 60, 15 * 60])
  expect twice.cover(monday(5, minutes: 59)) == Cover { next_round: monday(7), until: monday(15) }
  for now in [monday(6), monday(13, minutes: 59)] {
    expect twice.cover(now) == Cover { next_round: monday(15), until: monday(23) }
  }

  expect twice.cover(monday(14)) == Cover { next_round: monday(24 + 7), until: monday(24 + 15) }
  expect timetable([7 * 60], margin: 0).cover(monday(7))?.until == monday(24 + 7)
}

test "a round just after midnight can be too soon, and then the next is two dates on" {
  expect timetable([15]).cover(monday(23, minutes: 30))?.next_round == monday(48, minutes: 15)
}

test "a new hospital has a margin of 8 hours, and no cover time until it has a round time" {
  fresh = small_hospital().timetable
  expect fresh.margin_hours == 8 and fresh.cover(monday(7)) is none
}

test "the cover time agrees with a search of the local clock, a minute at a time" (
  times: List<RoundTime>,
  now: RoundTime,
) {
  offset = each(-11h, 0s, 345m, 14h)
  var made = timetable([0])
  for time in times {
    made.add(time) catch _ {}
  }

  var next = monday(0, minutes: now + 61)
  while not made.times.has(((next + offset - monday(0)) / 1m).floor_mod(24 * 60)) { next += 1m }
  with Intl = messages.English { offset } {
    expect made.cover(monday(0, minutes: now)) == Cover { next_round: next, until: next + 8h }
  }
}

test "a repeated time, a thirteenth and a margin outside 0 to 24 hours are refused" {
  var hospital = small_hospital()
  for hours in reverse 1..=11 { hospital.apply(:add_round_time(hours * 60), hour(0)) }
  expect hospital.apply(:add_round_time(7 * 60), hour(0)) fails :round_time_taken
  hospital.apply(:add_round_time(7 * 60 + 1), hour(0))
  expect hospital.apply(:add_round_time(0), hour(0)) fails :too_many_round_times
  expect hospital.timetable.times[5..9] == [360, 420, 421, 480]

  for hours in [-1, 25] {
    expect hospital.apply(:set_margin(hours), hour(0)) fails :margin_out_of_range
  }

  hospital.apply(:set_margin(24), hour(0))
  expect hospital.timetable.margin_hours == 24
}

test "a time can be removed once" {
  var hospital = small_hospital()
  for change in [Change.add_round_time(420), :add_round_time(900), :remove_round_time(420)] {
    hospital.apply(change, hour(0))
  }

  expect hospital.timetable.times == [900]
  expect hospital.apply(:remove_round_time(420), hour(0)) fails :no_such_round_time
}
