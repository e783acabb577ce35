import test_tabs { css, wait }
import ../visits { busy_hospital, open_hospital, sums }

with test_tabs

test "the wards are ranked by the time that they have left" {
  tab = open_hospital(busy_hospital())
  expect tab.texts(css(".ranking b")) == ["Birch", "Alder"]
  expect tab.texts(css(".ranking .left")) == ["2h 59m left", "1d 5h left"]
  expect tab.texts(css(".ranking small"))
    == ["About 31 sheets 15 towels", "About 30 sheets 50 towels"]
  expect tab.attribute(css("li:first-child .gauge span"), "style") == "width: 12%;"
  expect tab.texts(css(".sector[data-urgency=urgent] text")) == ["Birch", "2h 59m left"]
  expect tab.texts(css(".hub strong, .hub .reason")) == ["Birch", "Towels run out in 2h 59m"]
}

test "a ward runs out as time passes" {
  tab = open_hospital(busy_hospital())
  wait(181m)
  expect tab.texts(css(".sector[data-urgency=out] text")) == ["Birch", "Out now"]
  expect tab.is_visible("Out of towels now")
}

test "the pieces in the loop and the losses add up to those put into service" {
  expect sums(open_hospital(busy_hospital())) == ["198", "2", "200", "295", "5", "300"]
}

test "the findings lead to their screens" {
  tab = open_hospital(busy_hospital())
  expect tab.texts(css(".finding")) == ["You have 4 carts Wards need 6", "Biggest losses Alder"]
  tab.click(css(".finding", showing: "Alder"))
  expect tab.is_visible("Alder loses the most")
}

test "the board shows each cart's count, and what's at each place" {
  tab = open_hospital(busy_hospital())
  expect tab.texts(css("#cart-3 b, #cart-3 [data-item]")) == ["3", "38", "60"]
  expect tab.texts(css(".sector text:not(.name)"))
    == ["1 cart", "1d 5h left", "2h 59m left", "1 cart", "0 carts"]
  expect tab.texts(css("[data-urgency=urgent] .rank")) == ["1"]
  expect tab.texts(css("[data-urgency=stocked] .rank")) == ["2"]
}
