import ./linen { Item }
import ./scenes { hour }
import ./usage

test "the page learns each ward's real use to within a tenth" {
  hospital = hospital_at(hour(0))
  for index, habit in Habit.all {
    learned = usage.learn(hospital, index + 1)
    for item in Item.all {
      expect (learned.get(item) / F64(habit.use.get(item)) - 1.0).abs() < 0.1
    }
  }
}

test "a crew that follows the advice sees no ward run out in a week" {
  var hospital = hospital_at(hour(0))
  for hours in 1..=168 {
    work(edit hospital, hour(hours))
    expect dispatch.plan(hospital).ranking[0].urgency(hour(hours)) is not :out
  }
}

test "the crew copes with whatever a person has done to the sample" (changes: List<Change>) {
  var hospital = scenes.small_hospital()
  for hours, change in changes {
    hospital.apply(change, hour(hours * 5)) catch _ {}
    work(edit hospital, hour(hours * 5))
  }
}

test "a fresh sample has rounds at 7:00 and 15:00" {
  expect hospital_at(hour(0)).timetable.times == [420, 900]
}
