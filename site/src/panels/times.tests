import test_tabs { BrowserTab, css, open_blank_tab, open_tab, role, wait }
import ../rules/hospital { Hospital }
import ../visits {
  add_round_time, busy_hospital, download_backup, erase_hospital, open_hospital, restore_backup,
  sums,
}

with test_tabs

const asks_for_a_time = "Add the time of a daily round, and the whole job will be listed here."

fn set_margin(tab: BrowserTab, hours: Str) {
  tab.click("Change the margin")
  tab.type("Margin in hours", hours)
  tab.click("Save")
}

fn settings(tab: BrowserTab) -> List<Text> { tab.texts(css(".times b, .margin b")) }

fn cover(tab: BrowserTab) -> List<Text> { tab.texts(css(".cover dd")) }

test "the next round and the cover time follow the clock" {
  tab = open_hospital(busy_hospital())
  tab.click("Round")
  for time in ["07:00", "15:00"] { add_round_time(tab, time) }
  wait(4h + 59m)
  expect cover(tab) == ["Mon 3:00 PM", "Mon 11:00 PM"]
  wait(1m)
  expect cover(tab) == ["Tue 7:00 AM", "Tue 3:00 PM"]
}

test "the sample's rounds go by its own clock, in the reader's zone" {
  tab = open_blank_tab()
  tab.set_time_zone("Asia/Kolkata")
  tab.visit("/")
  wait(20h)
  tab.click("Round")

  // The sample's clock stays at 9:00 in UTC, which is 14:30 there.
  expect settings(tab) == ["7:00 AM", "3:00 PM", "8 hours"]
  expect cover(tab) == ["Tue 7:00 AM", "Tue 3:00 PM"]
}

// These are 20:00 in New York, on the Saturdays before the clocks go forward and back.
const march_13 = 24h * 12 + 16h
const november_6 = 24h * 250 + 15h

fn open_in_new_york(start: Duration) -> BrowserTab {
  tab = open_blank_tab()
  tab.set_time_zone("America/New_York")
  wait(start)
  tab.visit("/")
  for step in ["My hospital", "Round"] { tab.click(step) }
  tab
}

test "a round keeps its time when the clocks change, and the margin keeps its length" {
  tab = open_in_new_york(march_13)
  add_round_time(tab, "07:00")
  expect cover(tab) == ["Sun 7:00 AM", "Sun 3:00 PM"]
  add_round_time(tab, "23:00")
  expect cover(tab) == ["Sat 11:00 PM", "Sun 8:00 AM"]
}

test "a round time that the clocks skip moves forward, and one that they repeat is the first" {
  (start, time, next_round, until) = each(
    (march_13, "02:30", "Sun 3:30 AM", "Sun 11:30 AM"),
    (november_6, "01:30", "Sun 1:30 AM", "Sun 8:30 AM"),
  )
  tab = open_in_new_york(start)
  add_round_time(tab, time)
  expect cover(tab) == [next_round, until]
}

test "a repeated time, a thirteenth and a margin of 25 are refused, each with a reason" {
  tab = open_hospital(Hospital())
  tab.click("Round")
  for _ in 0..2 { add_round_time(tab, "07:00") }
  expect tab.texts(role(:alert)) == ["There’s already a round at that time."]
  tab.click("Cancel")
  for minute in 10..22 { add_round_time(tab, "07:{minute}") }
  expect tab.texts(role(:alert)) == ["There can’t be more than 12 rounds a day."]
  tab.click("Cancel")
  set_margin(tab, "25")
  expect tab.texts(role(:alert)) == ["The margin is a whole number of hours, from 0 to 24."]
  tab.click("Cancel")
  expect settings(tab).size == 13 and settings(tab)[11..] == ["7:20 AM", "8 hours"]
}

test "once the last time is removed, the screen asks for one again" {
  tab = open_tab("/")
  tab.click("Round")
  tab.click("Remove 3:00 PM")
  expect cover(tab) == ["Tue 7:00 AM", "Tue 3:00 PM"] and not tab.is_visible(asks_for_a_time)
  tab.click("Remove 7:00 AM")
  expect cover(tab).is_empty() and tab.is_visible(asks_for_a_time)
}

const backup_before_rounds: Str = embed "../rules/backup_before_rounds.json"

test "an older backup asks for a time, and the times are then undone, saved and backed up" {
  tab = open_hospital(Hospital())
  restore_backup(tab, backup_before_rounds)
  expect sums(tab) == ["198", "2", "200", "300", "0", "300"]
  expect tab.texts(css(".ranking .left")) == ["7h 59m left", "11h 48m left"]
  tab.click("Round")
  expect tab.is_visible(asks_for_a_time)

  for time in ["15:00", "07:00"] { add_round_time(tab, time) }
  set_margin(tab, "5")
  tab.click("Undo")
  expect settings(tab) == ["7:00 AM", "3:00 PM", "8 hours"]
  tab.click("Redo")
  tab.reload()
  tab.click("Round")
  expect settings(tab) == ["7:00 AM", "3:00 PM", "5 hours"]

  backup = download_backup(tab)
  erase_hospital(tab)
  expect settings(tab) == ["8 hours"]
  restore_backup(tab, backup)
  expect settings(tab) == ["7:00 AM", "3:00 PM", "5 hours"]
  expect cover(tab) == ["Mon 3:00 PM", "Mon 8:00 PM"]
}

test "two tabs that add times at once keep both, and can't add the same one twice" {
  (first, second) = (open_hospital(Hospital()), open_tab("/"))
  for tab in [first, second] {
    for step in ["Round", "Add a time"] { tab.click(step) }
    tab.type("Every day at", "07:00")
  }

  for tab in [first, second] { tab.click("Add") }
  expect second.texts(role(:alert)) == ["There’s already a round at that time."]
  second.type("Every day at", "06:30")
  second.click("Add")
  expect settings(first) == ["6:30 AM", "7:00 AM", "8 hours"]
}
