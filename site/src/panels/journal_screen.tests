import test_tabs { css, wait }
import ../rules/linen { Counts }
import ../rules/places { Place }
import ../visits { busy_hospital, enter, open_hospital, open_hospital_at, open_ward, rows, sums }
import ../rules/scenes { monday_at_15, move, only_alder }

with test_tabs

test "the journal lists what happened, newest first, and can be searched" {
  tab = open_hospital(busy_hospital())
  tab.click("Journal")
  expect rows(tab).size == 10
  expect rows(tab)[..3] == [
    "Mar 1, 2027, 8:00 AM Written off as worn out 0 5",
    "Mar 1, 2027, 12:00 AM Cart 2: Clean store → Birch 40 60",
    "Feb 28, 2027, 11:00 PM Cart 3: Alder → Soiled pickup 38 60 2 sheets missing; 16 sheets and 36 towels unused",
  ]
  tab.type(css("input[type=search]"), "missing")
  wait(1s)
  expect rows(tab).size == 1
}

test "a retired cart and the counts of the shelf and a ward each have their row" {
  var hospital = only_alder(monday_at_15)
  move(edit hospital, monday_at_15, 1, :pickup, unused: Counts(40, 60))
  for to in [Place.washing, :store] { move(edit hospital, monday_at_15, 1, to) }
  tab = open_hospital_at(hospital, monday_at_15)
  for step in ["Stock", "Retire cart 1", "Count"] { tab.click(step) }
  enter(tab, "On the shelf", 497, 502)
  for step in ["Put the extra 2 towels into service", "Record", "Board"] { tab.click(step) }
  open_ward(tab, "Alder")
  tab.click("Count its linen")
  enter(tab, "Clean on the ward", 5, 6)
  tab.click("Record")
  expect sums(tab) == ["497", "3", "500", "502", "0", "502"]

  tab.click("Journal")
  expect rows(tab)[..3] == [
    "Mar 1, 2027, 3:00 PM Clean linen counted on Alder 5 6",
    "Mar 1, 2027, 3:00 PM Shelf counted 497 502 3 sheets missing; 2 towels put into service",
    "Mar 1, 2027, 3:00 PM Cart 1 unloaded and retired 40 60",
  ]
}

test "the journal is downloaded for a spreadsheet" {
  tab = open_hospital(busy_hospital())
  tab.click("Journal")
  tab.click("Download all as CSV")
  saved = tab.downloads()[0].text().replace(`"`, "")
  expect saved.lines().size == 11
  expect saved.lines()[2] == "2027-03-01T00:00:00.000Z,Cart 2: Clean store → Birch,40,60,"
}
