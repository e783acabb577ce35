import test_tabs { css, in_row }
import ../rules/linen { Counts }
import ../rules/scenes { move, small_hospital }
import ../visits { busy_hospital, card, enter, open_hospital, rows }

with test_tabs

test "each place's losses are shown against what it handled" {
  var hospital = busy_hospital()
  move(edit hospital, -2, 2, :pickup, counted: Counts(38, 54))
  move(edit hospital, -2, 3, :washing, counted: Counts(39, 61))
  tab = open_hospital(hospital)
  tab.click("Losses")
  expect tab.texts(css("dd, .headline")) == ["3", "5", "0", "5", "Birch loses the most"]
  expect rows(tab) == [
    "Birch 8 2 6 100 80.0",
    "Alder 1 1 0 100 10.0",
    "Clean store 0 0 0 300 0.0",
    "Soiled pickup -1 0 -1 98 -10.2",
  ]
  expect tab.attribute(css(".bar [data-item=towels]"), "style") == "width: 75%;"
  expect tab.attribute(in_row("Alder", css(".bar span")), "style") == "width: 12%;"
}

test "a hospital that has lost nothing is told so" {
  var hospital = small_hospital()
  if each(false, true) { move(edit hospital, 0, 1, :ward(1)) }
  tab = open_hospital(hospital)
  tab.click("Losses")
  expect tab.is_visible("Nothing is missing")
}

test "a miscount is put right at the next stop, though the page is reloaded in between" {
  var hospital = small_hospital()
  move(edit hospital, 0, 1, :ward(1))
  tab = open_hospital(hospital)
  tab.press_in(card(1), "enter")
  enter(tab, "On the cart", 4, 60)
  enter(tab, "Still unused", 0, 0)
  tab.click("Collect")
  tab.reload()
  tab.press_in(card(1), "enter")
  enter(tab, "On the cart", 38, 60)
  for step in ["Wash", "Losses"] { tab.click(step) }
  expect rows(tab)
    == ["Alder 2 2 0 100 20.0", "Clean store 0 0 0 100 0.0", "Soiled pickup 0 0 0 64 0.0"]
}
