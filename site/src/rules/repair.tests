// Taking a cart out for repair, and putting it back into use.
import json
import ./books { Cart }
import ./hospital { Change, Hospital }
import ./linen { Counts }
import ./places { Place }
import ./scenes { hour, move, sheets_missing, small_hospital }

// Cart 1 has made this many handovers, and was 3 sheets short when it left Alder.
fn after_handovers(handovers: Int) -> Hospital {
  var hospital = small_hospital()
  for step, to in [Place.ward(1), :pickup, :washing, :store][..handovers] {
    move(edit hospital, step, 1, to, counted: Counts(if step == 0 { 40 } else { 37 }, 60))
  }

  hospital
}

test "a cart comes back to where it left, with its load, and its wait starts again" {
  var hospital = after_handovers(each(0, 2, 3, 4))
  before = copy hospital.books
  cart = before.carts[1]
  hospital.apply(:send_for_repair(1), hour(10))
  expect hospital.name_of(hospital.books.carts[1].place) == "In repair"
  expect hospital.books.carts[1].since == hour(10) and not hospital.carts_at(cart.place).has(1)
  expect hospital.books.in_loop() == before.in_loop()

  hospital = json.decode<Hospital>(json.encode(hospital))
  hospital.apply(:return_from_repair(1), hour(80))
  expect hospital.books.carts[1] == Cart { ..cart, since: hour(80) }
  expect hospital.books.shelf == before.shelf and hospital.books.ledger == before.ledger
  expect hospital.journal.entries.reversed()[..2].map(entry => entry.event)
    == [:repaired(1, cart.place), :sent_for_repair(1, cart.place)]
}

test "a cart in repair can't be handed over, unloaded, retired or sent again" {
  var hospital = after_handovers(each(2, 3, 4))
  hospital.apply(:send_for_repair(1), hour(10))
  for to in [Place.store, :ward(1), :pickup, :washing, :repair(:store), :repair(:pickup)] {
    expect move(edit hospital, 11, 1, to, counted: Counts(37, 60)) fails :out_of_turn(_, _)
  }

  for change in [Change.unload_cart(1), :retire_cart(1)] {
    expect hospital.apply(change, hour(11)) fails :not_in_store
  }

  expect hospital.apply(:send_for_repair(1), hour(11)) fails :in_repair
}

test "only a cart in repair comes back, and none leaves a ward without a count" {
  var hospital = after_handovers(1)
  expect hospital.apply(:send_for_repair(1), hour(10)) fails :count_needed
  expect hospital.apply(:return_from_repair(each(1, 2)), hour(10)) fails :not_in_repair
  for change in [Change.send_for_repair(9), :return_from_repair(9)] {
    expect hospital.apply(change, hour(10)) fails :no_such_cart
  }
}

test "linen that's found on a repaired cart still clears the ward that was blamed" {
  (handovers, next) = each((2, Place.washing), (3, Place.store))
  var hospital = after_handovers(handovers)
  for change in [Change.send_for_repair(1), :return_from_repair(1)] {
    hospital.apply(change, hour(10))
  }

  move(edit hospital, 11, 1, next, counted: Counts(39, 60))
  expect sheets_missing(hospital) == [1, 0, 0, 0]
}
