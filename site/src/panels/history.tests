import test_tabs { css, wait }
import ../visits { busy_hospital, open_hospital, rows }

with test_tabs

test "the journal lists what happened, newest first, and can be searched" {
  tab = open_hospital(busy_hospital())
  tab.click("Journal")
  expect rows(tab).size == 10
  expect rows(tab)[..3] == [
    "Mar 1, 2027, 8:00 AM Written off as worn out 0 5",
    "Mar 1, 2027, 12:00 AM Cart 2: Clean store → Birch 40 60",
    "Feb 28, 2027, 11:00 PM Cart 3: Alder → Soiled pickup 38 60 2 sheets missing; 16 sheets and 36 towels unused",
  ]
  tab.type(css("input[type=search]"), "missing")
  wait(1s)
  expect rows(tab).size == 1
}

test "the journal is downloaded for a spreadsheet" {
  tab = open_hospital(busy_hospital())
  tab.click("Journal")
  tab.click("Download all as CSV")
  saved = tab.downloads()[0].text().replace(`"`, "")
  expect saved.lines().size == 11
  expect saved.lines()[2] == "2027-03-01T00:00:00.000Z,Cart 2: Clean store → Birch,40,60,"
}
