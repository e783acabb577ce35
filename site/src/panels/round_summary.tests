import test_tabs { css, open_tab, wait }
import ../rules/linen { Counts }
import ../rules/scenes { hour, monday_at_15, move, only_alder, three_wards }
import ../visits { busy_hospital, open_hospital, open_hospital_at }

with test_tabs

test "the board shows how many lines each list has, and warns of short wards" {
  var hospital = three_wards(carts: 5)
  for cart in [1, 2] { move(edit hospital, 0, cart, :ward(1)) }
  hospital.apply(:count_ward(1, Counts {}), hour(monday_at_15))

  // All three wards get a cart, and only Alder then lasts.
  tab = open_hospital_at(hospital, monday_at_15)
  expect tab.texts(css(".summary dt")) == ["Deliver", "Collect", "Count", "Short"]
  expect tab.texts(css(".summary dd")) == ["3", "2", "0", "2"]
  expect tab.texts(css(".summary .warning"))
    == ["2 wards won’t last until Tue 3:00 PM, even after the round."]
  tab.click("Open the round")
  expect tab.count(css(".lines li")) == 7
}

test "the board follows the clock, and has no warning while every ward will last" {
  var hospital = only_alder(0)
  hospital.apply(:add_ward("Birch", Counts {}), hour(0))
  move(edit hospital, 0, 2, :ward(2), counted: Counts(1, 1))
  move(edit hospital, 0, 2, :pickup, counted: Counts(1, 1))
  move(edit hospital, 0, 3, :ward(2))
  hospital.apply(:count_ward(1, Counts(20, 20)), hour(0))
  tab = open_hospital_at(hospital, 4)
  expect tab.texts(css(".summary dd")) == ["0", "0", "1", "0"]

  // At 14:00 the cover time moves on to Tuesday, by when Alder will have run out.
  wait(1h)
  expect tab.texts(css(".summary dd")) == ["1", "0", "1", "0"]
  expect tab.count(css(".summary .warning")) == 0
}

test "with no round time, the board leads to where one is set" {
  tab = open_hospital(busy_hospital())
  expect tab.count(css(".summary dd")) == 0
  tab.click("Set a round time")
  expect tab.is_visible("Add a time")
}

test "on a phone, the round opens at its top, and every screen's tab is in sight" {
  tab = open_tab("/")
  tab.resize(390, 500)
  tab.click("Open the round")
  expect tab.bounding_box(css(".cover")).y > 0.0
  expect not tab.overflows_horizontally(css(".screens"))
}
