import test_tabs { BrowserTab, css, open_tab, wait }
import ./visits { pick_from_menu }

with test_tabs

fn clock(tab: BrowserTab) -> Text { tab.texts(css(".clock b"))[0] }

test "the sample's time only passes when it's asked to, and that can be undone" {
  tab = open_tab("/")
  wait(2h)
  before = tab.texts(css(".ranking"))
  expect clock(tab) == "Mon 9:00 AM"
  tab.click("Next hour")
  expect clock(tab) == "Mon 10:00 AM" and tab.texts(css(".ranking")) != before
  tab.click("Undo")
  expect clock(tab) == "Mon 9:00 AM" and tab.texts(css(".ranking")) == before
}

test "the sample can be put back as it began" {
  tab = open_tab("/")
  before = tab.texts(css(".ranking"))
  tab.click("Next hour")
  pick_from_menu(tab, "Reset the sample")
  expect tab.texts(css(".ranking")) == before
}

test "the sample runs until it's paused, and waits for a dialog" {
  tab = open_tab("/")
  tab.click("Watch it run")
  wait(2s)
  tab.click(each("Pause", "Add ward"))
  wait(10s)
  expect clock(tab) == "Mon 12:00 PM"
}

test "leaving the sample stops it" {
  tab = open_tab("/")
  tab.click("Watch it run")
  tab.click("My hospital")
  wait(10s)
  expect tab.is_disabled("Undo")
  tab.click("Sample")
  expect clock(tab) == "Mon 10:00 AM"
}

test "a frozen tab goes on from the hour that another tab reached" {
  tab = open_tab("/")
  tab.click("Next hour")
  later = tab.stored(:local, "sample") else panic("the sample isn't saved")
  tab.click("Undo")
  tab.store(:local, "sample", later, is_heard: false)
  tab.click("Next hour")
  expect clock(tab) == "Mon 11:00 AM"
}
