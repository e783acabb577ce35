import test_tabs { BrowserTab, css, role, wait }
import ../visits { busy_hospital, card, open_hospital }
import ./geometry { polar }

with test_tabs

// These are the angles of the busy hospital's places.
const store = 0.0
const alder = 77.0
const birch = 154.0
const pickup = 219.0
const washing = 283.0

fn carry(tab: BrowserTab, cart: Int, angle: F64, radius: F64 = 300.0) {
  point = polar(angle, radius)
  tab.hover(card(cart))
  tab.pointer_down()
  tab.point_at(css("#board > svg"), point.x, point.y)
}

test "a cart that's dropped on its next place is counted, and then lies there" {
  tab = open_hospital(busy_hospital())
  carry(tab, 3, washing)
  expect tab.texts(css("[data-drop=chosen] .name")) == ["Washing"]
  expect tab.texts(css("[data-drop=barred] .name")) == ["Clean store", "Alder", "Birch"]
  tab.pointer_up()
  tab.click("Wash")
  expect tab.name_of(card(3)) == "Cart 3, Washing, 38 sheets and 60 towels"
}

test "a clean cart goes to the ward that it's dropped on, and not the suggested one" {
  tab = open_hospital(busy_hospital())
  carry(tab, 4, alder)
  tab.pointer_up()
  tab.click("Deliver")
  expect tab.name_of(card(4)) == "Cart 4, Alder, 40 sheets and 60 towels"
}

test "a soiled cart is turned away from a ward and from the store" {
  tab = open_hospital(busy_hospital())
  carry(tab, 3, each(birch, store))
  expect tab.count(css("[data-drop=refusing]")) == 1
  tab.pointer_up()
  expect tab.is_visible("A soiled cart has to go through washing first.")
  expect tab.count(role(:dialog)) == 0
  expect tab.name_of(card(3)) == "Cart 3, Soiled pickup, 38 sheets and 60 towels"
}

test "a drag that's given up, or that ends nowhere new, does nothing" {
  tab = open_hospital(busy_hospital())
  match each("escape", "hub", "same place") {
    "escape" => {
      carry(tab, 3, washing)
      tab.press("escape")
    }
    "hub" => carry(tab, 3, washing, radius: 50.0)
    else => carry(tab, 3, pickup)
  }

  tab.pointer_up()
  expect tab.count(css("dialog, .held, .toast, [data-drop]")) == 0
}

test "a finger can drag a cart, be interrupted, and then tap it" {
  tab = open_hospital(busy_hospital())
  tab.set_reduced_motion(true)
  tab.finger_down(card(3), 10.0, 10.0)
  tab.finger_move(css("#board > svg"), -300.0, -60.0)
  expect tab.count(css(".held")) == 1
  tab.cancel_touch()
  expect tab.count(css("dialog, .held")) == 0
  wait(1s)
  tab.tap(card(3))
  expect tab.is_visible(role(:dialog, "Wash cart 3"))
}

test "each card is drawn in its cart's place" {
  hospital = busy_hospital()
  tab = open_hospital(hospital)
  board = tab.bounding_box(css("#board"))
  for number, cart in hospital.books.carts {
    box = tab.bounding_box(card(number))
    middle = Point {
      x: (box.x + box.width / 2.0 - board.x) * 1000.0 / board.width - 500.0,
      y: (box.y + box.height / 2.0 - board.y) * 1000.0 / board.height - 500.0,
    }

    expect ring.lay_out(hospital).place_at(middle) == cart.place
  }
}

test "a click on a ward opens its details" {
  tab = open_hospital(busy_hospital())
  point = polar(alder, 460.0)
  tab.point_at(css("#board > svg"), point.x, point.y)
  tab.pointer_down()
  tab.pointer_up()
  expect tab.is_visible(role(:dialog, "Alder"))
}

test "a cart that's dropped after N was pressed gets its own count, and not the delivery's" {
  tab = open_hospital(busy_hospital())
  carry(tab, 3, washing)
  tab.press("n")
  tab.pointer_up()
  expect tab.value("On the cart: sheets") == "38"
  tab.click("Wash")
  expect tab.name_of(card(3)) == "Cart 3, Washing, 38 sheets and 60 towels"
}

test "every drop opens the same dialog, whether or not another was open" {
  (cart, angle) = each((1, pickup), (3, washing), (4, alder), (4, birch))
  tab = open_hospital(busy_hospital())
  var screens = List<Text>()
  for is_interrupted in [false, true] {
    carry(tab, cart, angle)
    if is_interrupted { tab.press("n") }
    tab.pointer_up()
    expect tab.count(role(:dialog)) == 1
    screens.push(tab.screen())
    tab.click("Cancel")
    wait(1s)
  }

  expect screens[0] == screens[1]
}

test "a yes to Undo takes back nothing if a dropped cart was counted meanwhile" {
  tab = open_hospital(busy_hospital())
  for step in ["Send cart 4", "Deliver"] { tab.click(step) }
  carry(tab, 3, washing)
  tab.press("ctrl+z")
  tab.pointer_up()
  for step in ["Wash", "Take it back"] { tab.click(step) }
  expect tab.name_of(card(3)).contains("Washing") and tab.name_of(card(4)).contains("Birch")
}
