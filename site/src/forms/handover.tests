import test_tabs { css, open_tab, role }
import ../rules/linen { Counts }
import ../rules/scenes { move }
import ../visits { busy_hospital, card, enter, open_hospital, store_hospital, sums }

with test_tabs

test "the suggested delivery is made in two clicks, and is kept" {
  tab = open_hospital(busy_hospital())
  expect tab.texts(css(".cart.suggested b")) == ["4"]
  tab.click("Send cart 4")
  expect tab.texts(css(".verdict"))
    == ["The shelf has 80 sheets and 115 towels. Add 40 sheets and 60 towels to the cart."]
  tab.click("Deliver")
  tab.reload()
  expect tab.name_of(card(4)) == "Cart 4, Birch, 40 sheets and 60 towels"
  expect tab.texts(css(".ranking .left"))[0] == "14h 59m left"
  expect tab.is_visible("No clean cart is in the store.")
}

test "a clean cart can go to another ward, but not with more than the store has" {
  tab = open_hospital(busy_hospital())
  tab.press_in(card(4), "enter")
  tab.type("Ward", "Alder")
  enter(tab, "On the cart", 83, 10)
  tab.click("Deliver")
  expect tab.is_visible("The shelf is short by 3 sheets.")
  enter(tab, "On the cart", 20, 10)
  expect not tab.is_visible("The shelf is short by 3 sheets.")
  tab.press("enter")
  expect tab.name_of(card(4)) == "Cart 4, Alder, 20 sheets and 10 towels"
    and tab.is_focused(card(4))
}

test "a short count is a loss, and the sums still balance" {
  tab = open_hospital(busy_hospital())
  tab.click(card(2))
  enter(tab, "On the cart", 39, 56)
  enter(tab, "Still unused", 30, 10)
  expect tab.is_visible("1 sheet and 4 towels will be recorded as missing at Birch.")
  tab.click("Collect")
  expect tab.name_of(card(2)) == "Cart 2, Soiled pickup, 39 sheets and 56 towels"
  expect sums(tab) == ["197", "3", "200", "291", "9", "300"]
}

test "a collection needs a sensible count of what's unused" {
  tab = open_hospital(busy_hospital())
  tab.click(card(2))
  tab.type("Still unused: towels", "0")
  for typed in ["", "-1", "2.5", "many", "41"] {
    tab.type("Still unused: sheets", typed)
    tab.click("Collect")
  }

  expect tab.is_visible("More can’t be unused than is on the cart.")
  tab.press("escape")
  expect tab.name_of(card(2)) == "Cart 2, Birch, 40 sheets and 60 towels"
  tab.click(card(1))
  expect tab.value("Still unused: sheets") == ""
}

test "a surplus is found linen first, and the rest has to be put into service" {
  tab = open_hospital(busy_hospital())
  tab.click(card(3))
  enter(tab, "On the cart", 43, 60)
  expect tab.is_visible("2 sheets that had gone missing will be recorded as found.")
  tab.click("Wash")
  expect tab.has_text(css("dialog .danger"), "3 sheets more than the books can explain")
  tab.click("Put the extra 3 sheets into service")
  tab.click("Wash")
  expect sums(tab) == ["203", "0", "203", "295", "5", "300"]
}

test "when two tabs count the same cart, only the first count is recorded" {
  (first, second) = (open_hospital(busy_hospital()), open_tab("/"))
  for tab in [first, second] {
    tab.click(card(3))
    enter(tab, "On the cart", 37, 60)
  }

  first.click("Wash")
  expect second.is_visible("That cart has already been moved.")
  expect second.count(role(:dialog)) == 0
  expect sums(second) == ["197", "3", "200", "295", "5", "300"]
}

test "a tab that missed another's handover can't record it again" {
  var hospital = busy_hospital()
  tab = open_hospital(hospital)
  tab.click(card(3))
  enter(tab, "On the cart", 30, 60)
  move(edit hospital, 0, 3, :washing, counted: Counts(37, 60))
  store_hospital(tab, hospital, is_heard: false)
  tab.click("Wash")
  tab.reload()
  expect tab.name_of(card(3)) == "Cart 3, Washing, 37 sheets and 60 towels"
}

test "a count is entered by the keys alone, over the one that was there" {
  tab = open_hospital(busy_hospital())
  tab.press_in(card(3), "enter")
  for key in ["3", "5", "tab", "5", "9", "enter"] { tab.press(key) }
  expect tab.name_of(card(3)) == "Cart 3, Washing, 35 sheets and 59 towels"
}

test "a soiled cart is washed and put away, and goes out again with less" {
  tab = open_hospital(busy_hospital())
  for step in ["Wash", "Put away"] {
    tab.press_in(card(3), "enter")
    tab.click(step)
  }

  tab.press_in(card(3), "enter")
  enter(tab, "On the cart", 40, 50)
  expect tab.has_text(css(".verdict"), "Add 2 sheets to the cart. Put 10 towels back on the shelf.")
  tab.click("Deliver")
  expect tab.name_of(card(3)) == "Cart 3, Birch, 40 sheets and 50 towels"
  expect sums(tab) == ["198", "2", "200", "295", "5", "300"]
}

test "a tick for a few extra pieces doesn't let a slip put hundreds into service" {
  tab = open_hospital(busy_hospital())
  tab.click(card(3))
  enter(tab, "On the cart", 43, 60)
  tab.click("Put the extra 3 sheets into service")
  tab.type("On the cart: towels", "600")
  tab.press("enter")
  expect sums(tab) == ["198", "2", "200", "295", "5", "300"]
  expect not tab.is_checked("Put the extra 3 sheets and 540 towels into service")
}

test "a tick for extra linen on the shelf can be taken back, and given again" {
  tab = open_hospital(busy_hospital())
  for step in ["Stock", "Count"] { tab.click(step) }
  enter(tab, "On the shelf", 80, 120)
  box = "Put the extra 5 towels into service"
  for step in [box, box, "Record"] { tab.click(step) }
  expect tab.has_text(css("dialog .danger"), "5 towels more than the books can explain")
  for step in [box, "Record", "Board"] { tab.click(step) }
  expect sums(tab) == ["198", "2", "200", "300", "5", "305"]
}
