import test_tabs { BrowserTab, css, open_tab, role, wait }
import ../rules/scenes { quiet_hospital }
import ../visits { busy_hospital, card, enter, open_hospital, open_ward, sums }

with test_tabs

fn ranked(tab: BrowserTab) -> List<Text> { tab.texts(css(".ranking b")) }

test "a new ward needs a name of its own, and is first in line since it has nothing" {
  tab = open_hospital(busy_hospital())
  tab.click("Add ward")
  enter(tab, "Daily use", 10, 10)
  tab.click("Save")
  expect tab.is_visible("Give the ward a name.")
  tab.type("Name", "birch")
  tab.click("Save")
  expect tab.is_visible("Another ward has that name.")
  tab.type("Name", "Cedar")
  tab.click("Save")
  expect ranked(tab) == ["Cedar", "Birch", "Alder"]
}

test "a ward's use is a guess until its carts are collected" {
  tab = open_hospital(busy_hospital())
  open_ward(tab, "Birch")
  expect tab.texts(css("dialog dd, .basis")) == ["24", "120", "Its use is still a guess."]
  tab.click("Done")
  tab.click(card(2))
  enter(tab, "Still unused", 10, 40)
  tab.click("Collect")

  // It took 30 and 20 in 9 hours, and the guess adds 15 and 75 for the other 15.
  open_ward(tab, "Birch")
  expect tab.texts(css("dialog dd, .basis")) == ["45", "95", "Its use is partly a guess."]
  tab.click("Done")
  open_ward(tab, "Alder")
  expect tab.is_visible("Its use is learned from 1 collection.")
}

test "a new guess or a count changes the ranking, and not the books" {
  tab = open_hospital(busy_hospital())
  open_ward(tab, "Birch")
  tab.click("Edit")
  tab.type("Name", "Beech")
  tab.type("Daily use: towels", "60")
  tab.click("Save")
  open_ward(tab, "Alder")
  tab.click("Count its linen")
  enter(tab, "Clean on the ward", 9, 2)
  tab.click("Record")
  wait(15s)
  expect tab.texts(css(".ranking b, .ranking .left"))
    == ["Alder", "1h 59m left", "Beech", "14h 59m left"]
  expect sums(tab) == ["198", "2", "200", "295", "5", "300"]
}

test "a ward is removed once its carts have gone, and its details close in every tab" {
  (tab, other) = (open_hospital(busy_hospital()), open_tab("/"))
  open_ward(other, "Birch")
  open_ward(tab, "Birch")
  tab.click("Remove")
  expect tab.is_visible("Collect this ward’s carts before you remove it.")
  tab.click("Done")
  tab.click(card(2))
  enter(tab, "Still unused", 0, 0)
  tab.click("Collect")
  open_ward(tab, "Birch")
  tab.click("Remove")
  expect ranked(tab) == ["Alder"]
  tab.click("Undo")
  expect ranked(other) == ["Birch", "Alder"] and other.count(role(:dialog)) == 0
}

test "the chart rises at a delivery, and falls to nothing when each item runs out" {
  tab = open_hospital(busy_hospital())
  open_ward(tab, "Birch")
  expect tab.texts(css(".scale span")) == ["60", "30", "0"]

  // Now is at 72. The ward opened 40 hours ago, and its cart came 9 hours ago.
  expect tab.attribute(css("polyline[data-item=towels]"), "points")
    == "0.0,100.0 32.0,100.0 63.0,100.0 63.0,0.0 75.0,100.0 120.0,100.0"
  expect tab.attribute(css("polyline[data-item=sheets]"), "points")
    == "0.0,100.0 32.0,100.0 63.0,100.0 63.0,33.3 103.0,100.0 120.0,100.0"
}

test "a ward's details say which uses the floor sets, and the guess's hint explains it" {
  tab = open_hospital(quiet_hospital(0))
  expect tab.texts(css(".ranking b, .ranking .left"))
    == ["Alder", "3h 59m left", "Birch", "11h 59m left"]
  open_ward(tab, "Alder")
  expect tab.texts(css("dialog dd, .basis"))
    == ["6", "6", "Its use is set by the floor, a quarter of its guess."]
  tab.click("Edit")
  expect tab.has_text(css("dialog small"), "A quarter of it is the floor")
  enter(tab, "Daily use", 4, 0)
  tab.click("Save")
  expect ranked(tab) == ["Birch", "Alder"]
  open_ward(tab, "Alder")
  expect tab.texts(css("dialog dd, .basis")) == [
    "1",
    "0",
    "Its use is learned from 1 collection, with sheets set by the floor, a quarter of its guess.",
  ]
}
