import test_tabs { BrowserTab, css, open_tab, role, wait }
import ../rules/journal { Event }
import ../rules/places { Place }
import ../rules/scenes { hour, move }
import ../visits { busy_hospital, card, enter, open_hospital, rows, saved_hospital, sums }

with test_tabs

fn shelf(tab: BrowserTab) -> List<Text> { tab.texts(css(".shelf dd")) }

test "the hub leads a new hospital to its first delivery" {
  tab = open_tab("/")
  tab.click("My hospital")
  tab.click("Add your first ward")
  tab.type("Name", "Rowan")
  enter(tab, "Daily use", 20, 20)
  tab.click("Save")
  tab.click("Add a cart")
  tab.click("Add linen")
  enter(tab, "New linen", 30, 100)
  tab.click("Add")
  tab.click("Send cart 1")
  tab.click("Deliver")
  expect tab.name_of(card(1)) == "Cart 1, Rowan, 30 sheets and 60 towels"
}

test "linen is added to the shelf, written off it and counted on it" {
  tab = open_hospital(busy_hospital())
  tab.click("Stock")
  tab.click("Add linen")
  enter(tab, "New linen", 1_000_000, 5)
  tab.click("Add")
  expect tab.is_visible("A count has to be under a million.")
  enter(tab, "New linen", 1000, 5)
  tab.click("Add")
  tab.click("Write off")
  enter(tab, "Worn out", 10, 20)
  tab.click("Record")
  expect shelf(tab) == ["1,070", "100"]
  tab.click("Count")
  enter(tab, "On the shelf", 1070, 93)
  expect tab.is_visible("7 towels will be recorded as missing at Clean store.")
  tab.click("Record")
  tab.click("Board")
  expect sums(tab) == ["1,188", "12", "1,200", "273", "32", "305"]
}

test "only a clean cart can be unloaded or retired" {
  var hospital = busy_hospital()
  for to in [Place.washing, :store] { move(edit hospital, -1, 3, to, counted: Counts(38, 60)) }
  tab = open_hospital(hospital)
  tab.click("Stock")
  tab.click("Unload cart 3")
  tab.click("Retire cart 4")
  tab.click("Add a cart")
  expect shelf(tab) == ["118", "175"]
  expect rows(tab) == [
    "Cart 1 Alder 10h 40 60 Repair",
    "Cart 2 Birch 9h 40 60 Repair",
    "Cart 3 Clean store 1h 0 0 Unload Retire Repair",
    "Cart 5 Clean store 0m 0 0 Unload Retire Repair",
  ]
}

test "the next cart is packed to a new full load" {
  tab = open_hospital(busy_hospital())
  tab.click("Stock")
  tab.click("Change")
  enter(tab, "A full cart", 0, 30)
  tab.click("Save")
  expect tab.is_visible("A full cart has at least one sheet and one towel.")
  enter(tab, "A full cart", 25, 30)
  tab.click("Save")
  expect tab.texts(css(".full-load dd")) == ["25", "30"]
  tab.press("n")
  expect tab.value("On the cart: sheets") == "25"
}

type Input = mouse | finger | keyboard

// Each press is on the spot where the button was at first, whatever is there by then.
fn press(tab: BrowserTab, button: Str, input: Input, pauses: [Duration]) {
  tab.focus(button)
  box = tab.bounding_box(button)
  for pause in pauses {
    wait(pause)
    top = css(if tab.count(css("dialog")) > 0 { "dialog" } else { "html" })
    frame = tab.bounding_box(top)
    (x, y) = (box.x + box.width / 2.0 - frame.x, box.y + box.height / 2.0 - frame.y)
    match input {
      :mouse => {
        tab.point_at(top, x, y)
        tab.pointer_down()
        tab.pointer_up()
      }
      :finger => {
        tab.finger_down(top, x, y)
        tab.finger_up()
      }
      :keyboard => tab.press("enter")
    }
  }
}

// Gives the journal and the open form's title, and then takes the step back.
fn outcome(tab: BrowserTab) -> (List<Event>, List<Text>) {
  wait(5s)
  saved = saved_hospital(tab)
  titles = tab.texts(css("dialog h2"))
  tab.press(if titles.is_empty() { "ctrl+z" } else { "escape" })
  (saved.journal.entries.map(entry => entry.event), titles)
}

test "on any of a cart's buttons, quick presses do what one does, even if the rows then move" {
  set_time_limit(240s)
  (input, order) = (each(Input.all), each("Cart", "There for"))
  var hospital = busy_hospital()
  for to in [Place.washing, :store] { move(edit hospital, -3, 3, to, counted: Counts(38, 60)) }
  move(edit hospital, -2, 2, :repair(:pickup))
  hospital.apply(:send_for_repair(4), hour(-1))
  tab = open_hospital(hospital)
  for step in ["Stock", role(:button, order)] { tab.click(step) }
  if input is :finger { tab.resize(390, 800) }
  for button in [
    "Repair cart 1", "Repaired cart 2", "Unload cart 3", "Retire cart 3", "Repair cart 3",
    "Repaired cart 4",
  ] {
    press(tab, button, input, [0s])
    once = outcome(tab)
    expect once.0.size + once.1.size == hospital.journal.entries.size + 1
    for pause in [60ms, 300ms] {
      press(tab, button, input, [0s, pause])
      expect (button, pause, outcome(tab)) == (button, pause, once)
    }
  }
}
