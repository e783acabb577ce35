import test_tabs { BrowserTab, role }
import ./rules/linen { Counts }
import ./rules/places { Place }
import ./rules/scenes { hour, move }
import ./visits {
  busy_hospital, card, enter, erase_hospital, open_hospital, saved_hospital, saved_text,
  store_hospital, sums,
}

with test_tabs

test "work on the sample never reaches a person's own hospital" {
  tab = open_hospital(busy_hospital())
  saved = saved_text(tab)
  tab.click("Sample")
  tab.press("n")
  tab.click("Deliver")
  tab.click("My hospital")
  tab.press("ctrl+z")
  expect saved_text(tab) == saved
}

// The tab has made a change, and then missed another tab's collection of cart 1.
fn frozen_tab() -> BrowserTab {
  tab = open_hospital(busy_hospital())
  tab.press("n")
  tab.click("Deliver")
  var hospital = saved_hospital(tab)
  move(edit hospital, 0, 1, :pickup)
  store_hospital(tab, hospital, is_heard: false)
  tab
}

test "a handover in a frozen tab keeps the work that it missed, and so does undoing it" {
  tab = frozen_tab()
  latest = saved_text(tab)
  tab.press_in(card(3), "enter")
  tab.click("Wash")
  expect tab.name_of(card(1)).contains("Soiled pickup") and tab.name_of(card(3)).contains("Washing")
  tab.click("Undo")
  tab.press("ctrl+z")
  expect saved_text(tab) == latest
}

test "undoing an erase in a frozen tab brings back the work that it missed too" {
  tab = frozen_tab()
  latest = saved_text(tab)
  erase_hospital(tab)
  tab.click("Undo")
  expect tab.name_of(card(1)).contains("Soiled pickup")
  expect saved_text(tab) == latest and tab.is_disabled("Undo")
}

test "a count of the shelf in a frozen tab doesn't turn linen that was added since into a loss" {
  var hospital = busy_hospital()
  tab = open_hospital(hospital)
  for step in ["Stock", "Count"] { tab.click(step) }
  hospital.apply(:put_into_service(Counts(100, 100)), hour(0))
  store_hospital(tab, hospital, is_heard: false)
  expect tab.is_visible("That matches the last count.")
  for step in ["Record", "Board"] { tab.click(step) }
  expect sums(tab) == ["298", "2", "300", "395", "5", "400"]
  expect tab.is_visible("The shelf has changed meanwhile, so count it again.")
}

// The cart ends up at the stage where it began, with other linen. The shelf changes too.
fn send_round(edit hospital: Hospital, cart: Int) {
  stops = [Place.store, :ward(2), :pickup, :washing]
  start = Int(hospital.books.carts[cart].place.stage())
  for step in 1..=4 {
    to = stops[(start + step) % 4]
    load = if to is :ward(_) { Counts(45, 65) } else { copy hospital.books.carts[cart].load }
    move(edit hospital, 0, cart, to, counted: load)
  }
}

test "a count is recorded just if what it counted hasn't changed, even in a frozen tab" {
  set_time_limit(120s)
  counts = [(1, "Collect"), (3, "Wash"), (4, "Deliver"), (4, "Record")]
  (cart, verb) = counts[each(0..counts.size)]
  (is_changed, is_heard) = (each(false, true), each(false, true))
  var hospital = busy_hospital()
  tab = open_hospital(hospital)
  if verb == "Record" {
    for step in ["Stock", "Count"] { tab.click(step) }
  } else {
    tab.press_in(card(cart), "enter")
    if verb == "Collect" { enter(tab, "Still unused", 0, 0) }
  }

  if is_changed { send_round(edit hospital, cart) } else { move(edit hospital, 0, 2, :pickup) }
  store_hospital(tab, hospital, is_heard: is_heard)
  if not (is_changed and is_heard) { tab.click(verb) }
  saved = saved_hospital(tab)
  expect saved.journal.entries.size - hospital.journal.entries.size
    == if is_changed { 0 } else { 1 }
  expect tab.count(role(:dialog)) == 0
}
