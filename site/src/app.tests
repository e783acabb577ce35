import json
import test_tabs { css, open_tab, role, wait }
import ./rules/hospital { Hospital }
import ./rules/linen { Counts }
import ./rules/places { Place }
import ./rules/scenes { hour, move, three_wards }
import ./visits {
  add_round_time, busy_hospital, card, enter, open_hospital, round_list, store_text, sums,
}

with test_tabs

test "the first visit shows the sample hospital, with a cart at every stage" {
  tab = open_tab("/")
  expect tab.count(css(".cart")) == 14 and tab.count(css(".sector")) == 9
  for stage in ["store", "ward", "pickup", "washing"] {
    expect tab.count(css(".cart[data-stage={stage}]")) > 0
  }
}

test "a person's own hospital starts empty, and is shown again after a reload" {
  tab = open_tab("/")
  tab.click("My hospital")
  tab.reload()
  expect tab.count(css(".cart")) == 0 and tab.is_visible("Your wards will be ranked here.")
}

test "README.md's example works as shown, whether the round is near or a day away" {
  set_time_limit(120s)
  nothing_to_do = "There’s nothing to do. Every ward lasts until the cover time."

  // From 6:00, the round at 7:00 that's planned for is the next day's.
  wait(each(20h, 21h))
  tab = open_tab("/")
  for step in ["My hospital", "Add your first ward"] { tab.click(step) }
  tab.type("Name", "Alder")
  enter(tab, "Daily use", 24, 24)
  for step in ["Save", "Stock", "Add a cart", "Add a cart", "Add linen"] { tab.click(step) }
  enter(tab, "New linen", 500, 500)
  for step in ["Add", "Board", "Send cart 1", role(:button, "Deliver")] { tab.click(step) }
  expect tab.name_of(card(1)) == "Cart 1, Alder, 40 sheets and 60 towels"
  expect tab.texts(css(".ranking .left")) == ["1d 16h left"]

  tab.click("Round")
  add_round_time(tab, "07:00")
  expect tab.is_visible(nothing_to_do)

  wait(1m)
  for step in ["Board", card(1)] { tab.click(step) }
  enter(tab, "Still unused", 38, 58)
  for step in [role(:button, "Collect"), "Round"] { tab.click(step) }
  expect round_list(tab, "Deliver") == ["Cart 2 to Alder 40 sheets and 60 towels"]
  expect round_list(tab, "Count") == ["Alder"] and tab.count(css(".lines li")) == 2

  for step in [css(".line", showing: "Cart 2"), role(:button, "Deliver")] { tab.click(step) }
  tab.click(css(".line", showing: "Alder"))
  enter(tab, "Clean on the ward", 40, 60)
  tab.click("Record")
  expect tab.is_visible(nothing_to_do)
}

test "saved books that don't balance aren't shown, and the page says so" {
  tab = open_hospital(busy_hospital())
  store_text(tab, json.encode(busy_hospital()).replace(`"sheets":80`, `"sheets":81`))
  tab.reload()
  expect tab.has_text(role(:alert), "couldn’t be read")
  expect sums(tab) == ["0", "0", "0", "0", "0", "0"]
}

test "the shortcuts are listed" {
  tab = open_tab("/")
  tab.click("More")
  tab.click("Keyboard shortcuts")
  expect tab.has_text(role(:dialog), "Make the next delivery")
}

test "every screen fits a phone" {
  set_time_limit(120s)
  tab = open_tab("/")
  tab.resize(390, 800)
  for screen in Screen.all {
    tab.click(role(:tab, screen.label))
    expect not tab.overflows_horizontally(css("html, .panel, .legs"))
  }
}

// Each of its 20 wards has had a cart a day for 40 days, which is more than the journal keeps.
fn large_hospital() -> Hospital {
  var hospital = Hospital()
  hospital.apply(:put_into_service(Counts(800, 1200)), hour(-960))
  for ward in 1..=20 {
    hospital.apply(:add_ward("Ward {ward}", Counts(1, 1)), hour(-960))
    hospital.apply(:add_cart, hour(-960))
  }

  for start in -960..0 by 24 {
    for cart in 1..=20 { move(edit hospital, start, cart, :ward(cart)) }
    for later, to in [Place.pickup, :washing, :store] {
      for cart in 1..=20 { move(edit hospital, start + 21 + later, cart, to) }
    }
  }

  hospital
}

test "a large hospital with a full journal is saved, and still takes a delivery" {
  set_time_limit(120s)
  hospital = large_hospital()
  expect json.encode(hospital).size < 1_200_000
  tab = open_hospital(hospital)
  tab.click("Send cart 1")
  tab.click("Deliver")
  tab.reload()
  expect tab.name_of(card(1)) == "Cart 1, Ward 1, 40 sheets and 60 towels"
}

test "a round sends all of 100 clean carts round a large hospital with a full journal" {
  set_time_limit(120s)
  var hospital = large_hospital()
  for _ in 0..80 { hospital.apply(:add_cart, hour(0)) }
  for ward in 1..=20 {
    hospital.apply(:edit_ward(ward, "Ward {ward}", Counts(4000, 0)), hour(0))
  }

  hospital.apply(:put_into_service(Counts(4000, 6000)), hour(0))
  hospital.apply(:add_round_time(7 * 60), hour(0))
  tab = open_hospital(hospital)
  expect tab.texts(css(".summary dd")) == ["100", "0", "20", "20"]
  tab.click("Round")
  expect tab.count(css(".lines li")) == 140
}

test "nothing that's done at random stops the page, or unbalances its sums" {
  set_time_limit(120s)
  tab = open_hospital(busy_hospital())
  tab.run_random_steps(60)
  tab.reload()
  figures = sums(tab).filter_map(text => text.replace(",", "").to_int())
  expect figures[0] + figures[1] == figures[2] and figures[3] + figures[4] == figures[5]
}

const backup_before_shortfalls: Str = embed "rules/backup_before_shortfalls.json"

test "a hospital that was saved before carts kept their shortfalls still opens" {
  tab = open_hospital(Hospital())
  store_text(tab, backup_before_shortfalls)
  tab.reload()
  expect sums(tab) == ["160", "40", "200", "300", "0", "300"]
}

test "nothing that's done at random from the Round screen stops the page" {
  set_time_limit(120s)
  tab = open_hospital(three_wards(carts: 3))
  tab.click("Round")
  tab.run_random_steps(40)
  tab.reload()
  expect tab.is_visible("Round")
}

test "nothing that's done at random from Stock stops the page, with carts in repair" {
  set_time_limit(120s)
  var hospital = busy_hospital()
  move(edit hospital, 0, 1, :repair(:pickup))
  hospital.apply(:send_for_repair(4), hour(0))
  tab = open_hospital(hospital)
  tab.click("Stock")
  tab.run_random_steps(40)
  tab.reload()
  expect tab.is_visible("Stock")
}

test "a large hospital with a full journal has a cart repaired, and still times its circuits" {
  set_time_limit(120s)
  var hospital = large_hospital()
  for cart in 1..=20 { move(edit hospital, 0, cart, :ward(cart)) }
  for cart in 1..=20 { move(edit hospital, 0, cart, :repair(:pickup)) }
  tab = open_hospital(hospital)
  for step in ["Stock", "Repaired cart 1", "Carts needed"] { tab.click(step) }
  expect tab.has_text(css(".recommendation"), "You have 1, so add 39. Another 19 are in repair.")
  expect tab.is_visible("A circuit takes about 23h")
}
