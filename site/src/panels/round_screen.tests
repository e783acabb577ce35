import test_tabs { BrowserTab, css, role, wait }
import ../rules/hospital { Hospital }
import ../rules/linen { Counts }
import ../rules/scenes {
  hour, monday_at_15, move, only_alder, three_wards, tuesday_at_15, unserved_alder, wednesday_at_7,
}
import ../visits { add_round_time, card, enter, open_hospital_at, round_list, saved_text }

with test_tabs

const nothing_to_do = "There’s nothing to do. Every ward lasts until the cover time."

fn open_round(hospital: Hospital) -> BrowserTab {
  tab = open_hospital_at(hospital, monday_at_15)
  tab.click("Round")
  tab
}

// Every line on the screen, after the title of its list.
fn lines(tab: BrowserTab) -> List<Text> {
  ["Deliver", "Collect", "Count", "Short"].flat_map(title => {
    round_list(tab, title).map(line => "{title}: {line}")
  })
}

fn full(cart: Int, ward: Str) -> Text { "Deliver: Cart {cart} to {ward} 40 sheets and 60 towels" }

fn open_line(tab: BrowserTab, showing: Str) { tab.click(css(".line", showing: showing)) }

test "the round lists its deliveries, says that the other lists are empty, and records nothing" {
  tab = open_hospital_at(three_wards(), monday_at_15)
  saved = saved_text(tab)
  tab.click("Round")
  expect lines(tab) == [full(1, "Birch"), full(2, "Cedar"), full(3, "Birch"), full(4, "Cedar")]
  for text in ["Nothing to collect.", "Nothing to count.", "No ward is short."] {
    expect tab.is_visible(text)
  }

  open_line(tab, "Cart 1")
  tab.click("Cancel")
  expect saved_text(tab) == saved and tab.is_disabled("Undo")
}

test "a short ward has its item, its time and why" {
  tab = open_round(three_wards(carts: 3))
  expect lines(tab)[3..]
    == ["Short: Cedar Sheets run out Tue 7:00 AM, and there’s no clean cart left."]
}

test "a line fills in its own ward and load, and not what the shelf could give that cart now" {
  tab = open_round(three_wards(shelf: Counts(500, 70)))
  expect lines(tab) == [
    full(1, "Birch"),
    "Deliver: Cart 2 to Cedar 40 sheets and 10 towels",
    "Deliver: Cart 3 to Cedar 40 sheets",
    "Short: Birch Towels run out Tue 5:00 AM, and the store has no towels left.",
  ]

  open_line(tab, "Cart 2")
  expect tab.is_visible(role(:dialog, "Deliver cart 2")) and tab.value("Ward") == "3"
  expect (tab.value("On the cart: sheets"), tab.value("On the cart: towels")) == ("40", "10")
}

test "the lines follow a delivery, its undoing, and a change to its load" {
  tab = open_round(three_wards())
  all_four = lines(tab)
  open_line(tab, "Cart 1")
  tab.click(role(:button, "Deliver"))
  expect lines(tab) == all_four[1..]
  for step in ["Undo", "Take it back"] { tab.click(step) }
  expect lines(tab) == all_four

  open_line(tab, "Cart 1")
  enter(tab, "On the cart", 40, 5)
  tab.click(role(:button, "Deliver"))
  expect lines(tab) == [full(2, "Birch"), full(3, "Cedar"), full(4, "Birch"), full(5, "Cedar")]
}

// Cart 1 went to Alder on Sunday at 7:00, and is collected on Tuesday at 7:00.
fn collect_on_tuesday(unused: Counts) -> BrowserTab {
  tab = open_round(only_alder(monday_at_15 - 32))
  expect lines(tab) == [full(2, "Alder")]
  open_line(tab, "Cart 2")
  tab.click(role(:button, "Deliver"))
  expect tab.is_visible(nothing_to_do)

  wait(16h)
  expect lines(tab) == ["Collect: Cart 1 from Alder"] and not tab.is_visible(nothing_to_do)
  open_line(tab, "Cart 1")
  enter(tab, "Still unused", unused.sheets, unused.towels)
  tab.click(role(:button, "Collect"))
  tab
}

test "a cart that's collected used up lists its ward for a count, until it's counted" {
  set_time_limit(120s)
  tab = collect_on_tuesday(Counts(0, 12))
  tab.reload()
  tab.click("Round")
  expect lines(tab) == ["Count: Alder"]
  open_line(tab, "Alder")
  enter(tab, "Clean on the ward", 5, 60)
  tab.click("Record")
  expect lines(tab) == [full(3, "Alder")]
}

test "a cart that's collected with a sheet to spare lists a count too" {
  set_time_limit(120s)
  expect lines(collect_on_tuesday(Counts(1, 12))) == ["Count: Alder"]
}

fn count_alder(tab: BrowserTab, sheets: Int, towels: Int) {
  tab.click(css("[aria-label='Count list'] .line", showing: "Alder"))
  enter(tab, "Clean on the ward", sheets, towels)
  tab.click("Record")
}

test "a ward that used its newest cart first is listed for a count, which shows what it has" {
  set_time_limit(120s)
  var hospital = only_alder(monday_at_15)
  move(edit hospital, tuesday_at_15, 2, :ward(1))
  tab = open_hospital_at(hospital, wednesday_at_7)
  tab.click("Round")
  open_line(tab, "Cart 1")
  enter(tab, "Still unused", 16, 36)
  tab.click(role(:button, "Collect"))
  expect lines(tab) == ["Count: Alder"]

  tab.reload()
  expect tab.texts(css(".summary dd")) == ["0", "0", "1", "0"]
  tab.click("Round")
  expect lines(tab) == ["Count: Alder"]
  count_alder(tab, 24, 44)
  expect tab.is_visible(nothing_to_do)
  tab.click("Board")
  expect tab.texts(css(".ranking .left, .ranking small"))
    == ["1d 16h left", "About 24 sheets 44 towels"]
}

test "a ward that used its own linen first is listed for a count, after a collection or a repair" {
  set_time_limit(120s)
  (screen, button, verb) = each(
    ("Round", css(".line", showing: "Cart 1"), "Collect"),
    ("Stock", "Repair cart 1", "Repair"),
  )
  var hospital = unserved_alder(opened: monday_at_15)
  hospital.apply(:count_ward(1, Counts(20, 20)), hour(monday_at_15))
  move(edit hospital, monday_at_15, 1, :ward(1))
  tab = open_hospital_at(hospital, wednesday_at_7)
  for step in [screen, button] { tab.click(step) }
  enter(tab, "Still unused", 20, 40)
  for step in [role(:button, verb), "Round"] { tab.click(step) }
  expect lines(tab) == ["Count: Alder"]
  tab.click("Undo")
  expect lines(tab) == ["Collect: Cart 1 from Alder"]

  tab.click("Redo")
  count_alder(tab, 0, 0)
  expect lines(tab) == [full(2, "Alder")]
  tab.click("Board")
  expect tab.texts(css(".ranking .left")) == ["Out now"]
}

test "a collection that's made with no round time is listed for a count once there is one" {
  set_time_limit(120s)
  tab = open_round(only_alder(monday_at_15))
  for step in ["Remove 3:00 PM", "Remove 7:00 AM", "Board"] { tab.click(step) }
  wait(24h)
  tab.press_in(card(1), "enter")
  enter(tab, "Still unused", 16, 36)
  for step in ["Collect", "Round"] { tab.click(step) }
  expect tab.count(css("[aria-label$=' list']")) == 0

  add_round_time(tab, "07:00")
  expect tab.count(css("[aria-label$=' list']")) == 4
  expect lines(tab) == [full(2, "Alder"), "Count: Alder"]
}

test "a ward that's out with no clean cart is short now, and an empty cart is still collected" {
  var hospital = only_alder(monday_at_15 - 8, carts: 1)
  hospital.apply(:count_ward(1, Counts {}), hour(monday_at_15))
  expect lines(open_round(hospital)) == [
    "Collect: Cart 1 from Alder",
    "Short: Alder Out of sheets now, and there’s no clean cart left.",
  ]
}

test "on a phone, each line is easy to tap and has its ward's whole name" {
  var hospital = three_wards(carts: 3)
  name = "Cardiothoracic and Vascular High Dependency Unit, North Wing {"W".repeat(40)}"
  hospital.apply(:edit_ward(3, name, Counts(96, 48)), hour(0))
  tab = open_round(hospital)
  tab.resize(390, 800)
  expect lines(tab).count(line => line.contains(name)) == 2
  expect not tab.overflows_horizontally(css("html, .panel, .lines li, .lines b"))
  boxes = tab.bounding_boxes(css(".line"))
  expect boxes.size == 3 and boxes.all(box => box.height >= 48.0 and box.width > 300.0)
}
