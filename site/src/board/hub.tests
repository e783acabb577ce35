import test_tabs { css }
import ../rules/linen { Counts }
import ../rules/scenes { hour, monday_at_15, three_wards, unserved_alder }
import ../visits { open_hospital_at }

with test_tabs

test "on a phone, the ring's middle has a ward's whole name, with or without a warning" {
  set_time_limit(120s)
  name = each("Acute Medical Unit 12", "Cardiothoracic and Vascular High Dependency Unit, North 2")
  var hospital = three_wards(carts: each(0, 3))
  hospital.apply(:edit_ward(2, name, Counts(24, 120)), hour(0))
  tab = open_hospital_at(hospital, monday_at_15)
  tab.resize(390, 800)
  expect tab.texts(css(".hub strong")) == [name]

  // Either name needs a second line.
  (hub, box) = (tab.bounding_box(css(".hub")), tab.bounding_box(css(".hub strong")))
  expect box.height > 20.0 and not tab.overflows_horizontally(css(".hub, .hub strong"))
  button = tab.bounding_box(css(".hub button"))
  expect hub.y < box.y and button.y + button.height < hub.y + hub.height
}

test "a name of over 64 characters loses its middle in the ring, and is whole on the round" {
  name = "A".repeat(35) + "B".repeat(30)
  var hospital = unserved_alder()
  hospital.apply(:edit_ward(1, name, Counts(24, 24)), hour(0))
  tab = open_hospital_at(hospital, monday_at_15)
  expect tab.texts(css(".hub strong")) == ["{"A".repeat(35)}{"B".repeat(7)}…{"B".repeat(21)}"]
  tab.click("Round")
  expect tab.texts(css(".line b")) == ["Cart 1 to {name}"]
}
