import json
import test_tabs { BrowserTab, css, open_tab, role, wait }
import ./rules/scenes { hour, small_hospital }
import ./visits {
  busy_hospital, card, enter, open_hospital, saved_hospital, saved_text, store_hospital, sums,
}

with test_tabs

test "Undo takes back a handover and its loss, and Redo makes them again" {
  tab = open_hospital(busy_hospital())
  expect tab.is_disabled("Undo") and tab.is_disabled("Redo")
  tab.click(card(3))
  enter(tab, "On the cart", 3, 60)
  tab.click("Wash")
  tab.click("Undo")
  expect tab.name_of(card(3)) == "Cart 3, Soiled pickup, 38 sheets and 60 towels"
  expect sums(tab)[..3] == ["198", "2", "200"]
  tab.click("Redo")
  expect sums(tab)[..3] == ["163", "37", "200"]
  tab.press("ctrl+z")
  tab.reload()
  expect sums(tab)[..3] == ["198", "2", "200"]
}

test "Undo takes back the last 50 changes, and no more" {
  set_time_limit(120s)
  tab = open_hospital(busy_hospital())
  tab.click("Stock")
  for _ in 0..52 { tab.click("Add a cart") }
  for _ in 0..50 { tab.click("Undo") }
  expect tab.is_disabled("Undo") and tab.is_visible("6 carts")
  for _ in 0..50 { tab.click("Redo") }
  expect tab.is_disabled("Redo") and tab.is_visible("56 carts")
}

test "Undo forgets its changes at a reload, or a switch of hospitals" {
  tab = open_hospital(busy_hospital())
  tab.press("n")
  tab.click("Deliver")
  tab.click("My hospital")
  expect tab.is_enabled("Undo")
  if each(false, true) { tab.reload() } else { tab.click("Sample") }
  expect tab.is_disabled("Undo")
}

test "a refused change isn't a step to undo" {
  tab = open_hospital(busy_hospital())
  tab.press("n")
  expect tab.is_visible(role(:dialog, "Deliver cart 4"))
  enter(tab, "On the cart", 500, 0)
  tab.click("Deliver")
  tab.click("Cancel")
  expect tab.is_disabled("Undo")
}

test "Undo can't erase another tab's work" {
  (first, second) = (open_hospital(busy_hospital()), open_tab("/"))
  first.click("Send cart 4")
  first.click("Deliver")
  expect first.is_enabled("Undo")
  second.click(card(3))
  second.click("Wash")
  expect first.is_disabled("Undo")
  expect first.name_of(card(3)).contains("Washing") and second.name_of(card(4)).contains("Birch")
}

test "Undo can't erase work that the tab didn't hear of" {
  var hospital = busy_hospital()
  tab = open_hospital(hospital)
  tab.press("n")
  tab.click("Deliver")
  hospital.apply(:add_cart, hour(0))
  store_hospital(tab, hospital, is_heard: false)
  tab.click("Undo")
  expect saved_text(tab) == json.encode(hospital)
}

fn is_asking(tab: BrowserTab) -> Bool { tab.is_visible("Take it back") }

test "Undo asks before it takes back a delivery, and Redo doesn't" {
  set_time_limit(120s)
  tab = open_hospital(small_hospital())
  before = saved_text(tab)
  for step in ["Send cart 1", "Deliver"] { tab.click(step) }
  delivered = saved_text(tab)
  wait(6h)
  for key in ["enter", "escape"] {
    tab.press("ctrl+z")
    expect tab.is_visible("Take back the delivery of cart 1 to Alder?")
    expect tab.has_text(css("dialog"), "only for a cart that never really went")
    expect tab.is_focused("Cancel")
    tab.press(key)
    expect not is_asking(tab) and tab.is_enabled("Undo") and tab.is_disabled("Redo")
    expect saved_text(tab) == delivered
  }

  for step in ["Undo", "Take it back"] { tab.click(step) }
  expect saved_text(tab) == before
  tab.click("Redo")
  expect not is_asking(tab) and tab.name_of(card(1)) == "Cart 1, Alder, 40 sheets and 60 towels"
}

test "in a run of steps, Undo asks about just the deliveries, and again once they're redone" {
  set_time_limit(120s)
  tab = open_hospital(busy_hospital())
  steps = [(3, "Wash"), (3, "Put away"), (4, "Deliver"), (3, "Deliver"), (4, "Collect")]
  for (cart, verb) in steps {
    tab.press_in(card(cart), "enter")
    if verb == "Collect" { enter(tab, "Still unused", 0, 0) }
    tab.click(verb)
  }

  done = saved_text(tab)
  for by_key in [true, false] {
    for (cart, verb) in reverse steps {
      before = saved_text(tab)
      if by_key { tab.press("ctrl+z") } else { tab.click("Undo") }
      if verb == "Deliver" {
        expect tab.has_text(css("dialog"), "of cart {cart} to")
        expect saved_text(tab) == before
        tab.click("Take it back")
      }

      expect not is_asking(tab) and saved_text(tab) != before
    }

    tab.press("ctrl+z")
    expect not is_asking(tab)
    for _ in steps { tab.click("Redo") }
    expect saved_text(tab) == done
  }
}

test "in the sample, Undo asks about a person's delivery but not the crew's, and the crew waits" {
  set_time_limit(120s)
  tab = open_tab("/")
  before = tab.texts(css(".ranking"))
  tab.press("n")
  tab.click("Deliver")
  delivered = tab.stored(:local, "sample")
  tab.click("Watch it run")
  wait(8.5s)
  latest = json.decode<Snapshot>(tab.stored(:local, "sample") else "")
  expect latest.now == hour(10)
  expect latest.hospital.books.carts.any(
    (_, cart) => cart.place is :ward(_) and cart.since > hour(0)
  )
  for _ in 0..11 { tab.click("Undo") }
  wait(10s)
  expect is_asking(tab) and tab.stored(:local, "sample") == delivered
  for step in ["Cancel", "Pause", "Undo", "Undo", "Take it back"] { tab.click(step) }
  expect tab.texts(css(".ranking")) == before
}

test "a yes undoes nothing if another tab has changed the hospital meanwhile" {
  tab = open_hospital(busy_hospital())
  for step in ["Send cart 4", "Deliver", "Undo"] { tab.click(step) }
  var hospital = saved_hospital(tab)
  hospital.apply(:add_cart, hour(0))
  store_hospital(tab, hospital, is_heard: each(false, true))
  tab.click("Take it back")
  expect tab.is_visible("The hospital has changed meanwhile, so nothing was undone.")
  tab.press("ctrl+z")
  expect not is_asking(tab) and saved_text(tab) == json.encode(hospital)
}

test "a yes counts however long it takes, and whatever another tab does to the sample" {
  tab = open_hospital(busy_hospital())
  before = saved_text(tab)
  for step in ["Send cart 4", "Deliver", "Undo"] { tab.click(step) }
  wait(each(1s, 15s, 1h))
  tab.store(:local, "sample", json.encode(Snapshot { hospital: small_hospital(), now: hour(0) }))
  tab.click("Take it back")
  expect saved_text(tab) == before
}
