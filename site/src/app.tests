import json
import test_tabs { css, open_tab, role }
import ./visits { busy_hospital, open_hospital, sums }

with test_tabs

test "the first visit shows the sample hospital, with a cart at every stage" {
  tab = open_tab("/")
  expect tab.count(css(".cart")) == 14 and tab.count(css(".sector")) == 9
  for stage in ["store", "ward", "pickup", "washing"] {
    expect tab.count(css(".cart[data-stage={stage}]")) > 0
  }
}

test "a person's own hospital starts empty, and is shown again after a reload" {
  tab = open_tab("/")
  tab.click("My hospital")
  tab.reload()
  expect tab.count(css(".cart")) == 0 and tab.is_visible("Your wards will be ranked here.")
}

test "saved books that don't balance aren't shown, and the page says so" {
  tab = open_hospital(busy_hospital())
  tab.store(:unsent, "hospital", json.encode(busy_hospital()).replace(`"sheets":80`, `"sheets":81`))
  tab.reload()
  expect tab.has_text(role(:alert), "couldn’t be read")
  expect sums(tab) == ["0", "0", "0", "0", "0", "0"]
}

test "the shortcuts are listed" {
  tab = open_tab("/")
  tab.click("More")
  tab.click("Keyboard shortcuts")
  expect tab.has_text(role(:dialog), "Make the next delivery")
}

test "every screen fits a phone" {
  set_time_limit(120s)
  tab = open_tab("/")
  tab.resize(390, 800)
  for screen in Screen.all {
    tab.click(role(:tab, screen.label))
    expect not tab.overflows_horizontally(css("html, .panel, .legs"))
  }
}
