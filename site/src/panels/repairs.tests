// Repairs, from the buttons under Stock to what every screen then shows.
import json
import test_tabs { BrowserTab, css, open_tab, role, wait }
import ../rules/hospital { Hospital }
import ../rules/linen { Counts }
import ../rules/places { Place }
import ../rules/scenes { hour, monday_at_15, move, stocked_hospital, three_wards, unserved_alder }
import ../visits {
  busy_hospital, card, download_backup, enter, erase_hospital, open_hospital, open_hospital_at,
  restore_backup, rows, saved_hospital, saved_text, store_hospital, sums,
}

with test_tabs

// This ends on the board.
fn click_in_stock(tab: BrowserTab, buttons: [Str]) {
  tab.click("Stock")
  for button in buttons { tab.click(button) }
  tab.click("Board")
}

fn with_carts_in_repair(carts: Int) -> BrowserTab {
  tab = open_hospital_at(three_wards(), monday_at_15)
  tab.click("Stock")
  for cart in 1..=carts { tab.click("Repair cart {cart}") }
  tab.click("Board")
  tab
}

fn suggestion(tab: BrowserTab) -> List<Text> { tab.texts(css(".hub strong, .hub button")) }

// The deliveries, and then the short wards.
fn round_lines(tab: BrowserTab) -> List<Text> {
  tab.click("Round")
  tab.texts(css(".line b, .short"))
}

test "a cart in repair leaves the ring, the suggestion and the round, and keeps its number" {
  set_time_limit(120s)
  tab = with_carts_in_repair(1)
  expect tab.texts(css(".cart b")) == ["2", "3", "4", "5", "6"]
  expect suggestion(tab) == ["Birch", "Send cart 2"]
  expect round_lines(tab)
    == ["Cart 2 to Birch", "Cart 3 to Cedar", "Cart 4 to Birch", "Cart 5 to Cedar"]
  click_in_stock(tab, ["Add a cart"])
  expect tab.texts(css(".cart b")) == ["2", "3", "4", "5", "6", "7"]
}

test "a repaired cart can go out at once, behind those that have waited longer" {
  set_time_limit(120s)
  tab = with_carts_in_repair(3)
  deliveries: List<Text> = ["Cart 4 to Birch", "Cart 5 to Cedar", "Cart 6 to Birch"]
  expect round_lines(tab)
    == deliveries + ["Cedar Sheets run out Tue 7:00 AM, and there’s no clean cart left."]

  wait(1h + 30s)
  tab.click("Stock")
  expect rows(tab)[..3] == [1, 2, 3].map(cart => "Cart {cart} In repair 1h 0 0 Repaired")
  tab.click("Repaired cart 1")
  expect tab.is_visible("Cart 1 is back in the clean store.") and tab.is_focused("Repair cart 1")
  expect rows(tab)[0] == "Cart 1 Clean store 0m 0 0 Unload Retire Repair"
  tab.click("Board")
  expect suggestion(tab) == ["Birch", "Send cart 4"]
  expect round_lines(tab) == deliveries + ["Cart 1 to Cedar"]
}

test "with every cart in repair, nothing is delivered" {
  set_time_limit(120s)
  tab = with_carts_in_repair(6)
  expect tab.is_visible("No clean cart is in the store.") and tab.count(css(".cart")) == 0
  expect round_lines(tab) == [
    "Birch Towels run out Mon 5:00 PM, and there’s no clean cart left.",
    "Cedar Sheets run out Mon 9:00 PM, and there’s no clean cart left.",
  ]
}

test "the linen on a cart in repair is in the loop, but out of reach until it's back" {
  set_time_limit(120s)
  var hospital = stocked_hospital(0, shelf: Counts(40, 60), carts: 2)
  hospital.apply(:add_ward("Alder", Counts(24, 24)), hour(0))
  move(edit hospital, 0, 1, :ward(1))
  move(edit hospital, 0, 1, :pickup, unused: Counts(40, 60))
  move(edit hospital, 0, 1, :washing)
  move(edit hospital, 0, 1, :store)
  hospital.apply(:count_ward(1, Counts(0, 10)), hour(monday_at_15))
  tab = open_hospital_at(hospital, monday_at_15)
  click_in_stock(tab, ["Repair cart 1"])
  expect tab.is_visible("The store has no sheets.")
  expect sums(tab) == ["40", "0", "40", "60", "0", "60"]

  tab.click("Stock")
  expect rows(tab)[0] == "Cart 1 In repair 0m 40 60 Repaired"
  click_in_stock(tab, ["Repaired cart 1"])
  expect suggestion(tab) == ["Alder", "Send cart 1"]
  tab.click("Round")
  expect tab.texts(css(".line")) == ["Cart 1 to Alder 40 sheets and 60 towels"]
}

test "a repair is undone without a question, and is saved, backed up and in the journal" {
  set_time_limit(120s)
  tab = with_carts_in_repair(1)
  tab.click("Undo")
  expect tab.count(css("dialog")) == 0 and suggestion(tab) == ["Birch", "Send cart 1"]
  tab.click("Redo")
  tab.reload()
  expect suggestion(tab) == ["Birch", "Send cart 2"]

  backup = download_backup(tab)
  erase_hospital(tab)
  restore_backup(tab, backup)
  for step in ["Stock", "Repaired cart 1", "Undo"] { tab.click(step) }
  expect rows(tab)[0] == "Cart 1 In repair 0m 0 0 Repaired"
  for step in ["Redo", "Journal"] { tab.click(step) }
  expect rows(tab)[..2] == [
    "Mar 1, 2027, 3:00 PM Cart 1 repaired and returned to Clean store",
    "Mar 1, 2027, 3:00 PM Cart 1 sent for repair from Clean store",
  ]
}

test "a delivery closes, unrecorded, when another tab sends its cart for repair" {
  set_time_limit(120s)
  (first, second) = (open_hospital_at(three_wards(), monday_at_15), open_tab("/"))
  first.click("Send cart 1")
  expect first.is_visible(role(:dialog, "Deliver cart 1"))
  click_in_stock(second, ["Repair cart 1"])
  expect first.count(role(:dialog)) == 0 and first.is_visible("That cart has already been moved.")
  saved = saved_hospital(first)
  expect saved.journal.entries.all(entry => entry.event is not :moved(_))
  expect suggestion(first) == ["Birch", "Send cart 2"]
}

test "a cart on a ward is counted first, is undone in one step, and comes back soiled" {
  set_time_limit(120s)
  tab = open_hospital(busy_hospital())
  before = saved_text(tab)
  for step in ["Stock", "Repair cart 2", "Repair", "Cancel"] { tab.click(step) }
  expect saved_text(tab) == before

  wait(1s)
  tab.click("Repair cart 2")
  enter(tab, "On the cart", 39, 56)
  enter(tab, "Still unused", 30, 10)
  expect tab.is_visible("1 sheet and 4 towels will be recorded as missing at Birch.")
  for step in ["Repair", "Undo"] { tab.click(step) }
  expect saved_text(tab) == before
  tab.click("Redo")
  expect rows(tab)[1] == "Cart 2 In repair 0m 39 56 Repaired"

  wait(1s)
  tab.click("Repaired cart 2")
  expect tab.is_visible("Cart 2 goes to soiled pickup, since it hasn’t been washed.")
  tab.click("Journal")
  expect rows(tab)[..2] == [
    "Mar 1, 2027, 9:00 AM Cart 2 repaired and returned to Soiled pickup",
    "Mar 1, 2027, 9:00 AM Cart 2 sent for repair from Birch 39 56 1 sheet and 4 towels missing; 30 sheets and 10 towels unused",
  ]
  tab.click("Board")
  expect tab.name_of(card(2)) == "Cart 2, Soiled pickup, 39 sheets and 56 towels"
  expect sums(tab) == ["197", "3", "200", "291", "9", "300"]
}

test "a cart at soiled pickup or in washing goes and comes back without a count" {
  set_time_limit(120s)
  var hospital = busy_hospital()
  move(edit hospital, 0, 1, :pickup)
  move(edit hospital, 0, 1, :washing)
  tab = open_hospital(hospital)
  click_in_stock(tab, ["Repair cart 1", "Repair cart 3"])
  expect tab.texts(css(".cart b")) == ["2", "4"]
  click_in_stock(tab, ["Repaired cart 3", "Repaired cart 1"])
  expect tab.name_of(card(1)) == "Cart 1, Washing, 40 sheets and 60 towels"
  expect tab.name_of(card(3)) == "Cart 3, Soiled pickup, 38 sheets and 60 towels"
}

test "a frozen tab goes by where a cart really is, both to send it and to return it" {
  set_time_limit(120s)
  var hospital = busy_hospital()
  for cart in [3, 4] { hospital.apply(:send_for_repair(cart), hour(0)) }
  tab = open_hospital(hospital)
  tab.click("Stock")

  hospital.apply(:return_from_repair(4), hour(0))
  for to in [Place.ward(1), :repair(:pickup)] { move(edit hospital, 0, 4, to) }
  store_hospital(tab, hospital, is_heard: false)
  tab.click("Repaired cart 4")
  expect tab.is_visible("Cart 4 goes to soiled pickup, since it hasn’t been washed.")

  hospital.apply(:return_from_repair(3), hour(0))
  store_hospital(tab, hospital, is_heard: false)
  tab.click("Repaired cart 3")
  expect tab.is_visible("That cart is no longer in repair.")
  expect saved_text(tab) == json.encode(hospital)

  for to in [Place.washing, :store, :ward(1)] { move(edit hospital, 0, 3, to, counted: Counts {}) }
  store_hospital(tab, hospital, is_heard: false)
  wait(1s)
  tab.click("Repair cart 3")
  expect tab.is_visible(role(:dialog, "Repair cart 3"))
}

test "every cart's buttons fit a phone, a tablet and a laptop" {
  set_time_limit(120s)
  width = each(390, 1024, 1280)
  tab = open_hospital(busy_hospital())
  tab.resize(width, 800)
  for step in ["Stock", "Repair cart 3"] { tab.click(step) }
  expect not tab.overflows_horizontally(css("html, .panel, table, td, .cart-actions"))
  buttons = ["Repair cart 1", "Repaired cart 3", "Unload cart 4", "Retire cart 4", "Repair cart 4"]
  for button in buttons {
    box = tab.bounding_box(button)
    expect box.x >= 0.0 and box.x + box.width <= F64(width)
  }

  expect tab.bounding_box("Repaired cart 3").x == tab.bounding_box("Repair cart 4").x
}

// This finds it whether it says Repair or Repaired.
fn repair_button(cart: Int) -> Text { css(".repair[aria-label$='cart {cart}']") }

fn press_twice_on_cart_1(tab: BrowserTab, is_phone: Bool) {
  if is_phone { tab.resize(390, 800) }
  tab.click("Stock")
  button = repair_button(1)
  if not is_phone { return tab.double_click(button) }
  tab.tap(button)
  tab.tap(button)
}

test "a double click or tap on Repair or Repaired acts once, and later presses act as usual" {
  set_time_limit(120s)
  is_phone = each(false, true)
  entries = three_wards().journal.entries.size
  first = open_hospital_at(three_wards(), monday_at_15)
  press_twice_on_cart_1(first, is_phone)
  expect saved_hospital(first).carts_at(:repair(:store)) == [1]
  expect saved_hospital(first).journal.entries.size == entries + 1
  first.click("Board")
  expect suggestion(first) == ["Birch", "Send cart 2"]
  first.close()

  wait(72h)
  tab = open_tab("/")
  press_twice_on_cart_1(tab, is_phone)
  expect rows(tab)[0].contains("Clean store")
    and saved_hospital(tab).journal.entries.size == entries + 2

  wait(1s)
  for button in ["Repair cart 1", "Repair cart 2"] {
    if is_phone { tab.tap(button) } else { tab.click(button) }
  }

  expect saved_hospital(tab).carts_at(:repair(:store)) == [1, 2]
}

test "the half second runs from the last press, even one that was dropped" {
  set_time_limit(120s)
  hospital = unserved_alder()
  tab = open_hospital_at(hospital, monday_at_15)
  tab.click("Stock")
  for pause in [0s, 400ms, 400ms] {
    wait(pause)
    tab.click(repair_button(1))
  }

  expect saved_hospital(tab).carts_at(:repair(:store)) == [1]
  expect saved_hospital(tab).journal.entries.size == hospital.journal.entries.size + 1
  wait(600ms)
  tab.click(repair_button(1))
  expect saved_hospital(tab).books.place_of(1) == Place.store
}
