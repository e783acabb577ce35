// Taking a cart out for repair, and putting it back into use.
import json
import ./books { Cart }
import ./dispatch
import ./hospital { Change, Hospital }
import ./linen { Counts }
import ./places { Place, Reentry }
import ./sample
import ./scenes { hour, move, sheets_missing, small_hospital }

// Cart 1 has made this many handovers, and was 3 sheets short when it left Alder.
fn after_handovers(handovers: Int) -> Hospital {
  var hospital = small_hospital()
  for step, to in [Place.ward(1), :pickup, :washing, :store][..handovers] {
    move(edit hospital, step, 1, to, counted: Counts(if step == 0 { 40 } else { 37 }, 60))
  }

  hospital
}

test "a cart comes back to where it left, with its load, and its wait starts again" {
  var hospital = after_handovers(each(0, 2, 3, 4))
  before = copy hospital.books
  cart = before.carts[1]
  hospital.apply(:send_for_repair(1), hour(10))
  expect hospital.name_of(hospital.books.carts[1].place) == "In repair"
  expect hospital.books.carts[1].since == hour(10) and not hospital.carts_at(cart.place).has(1)
  expect hospital.books.in_loop() == before.in_loop()

  hospital = json.decode<Hospital>(json.encode(hospital))
  hospital.apply(:return_from_repair(1), hour(80))
  expect hospital.books.carts[1] == Cart { ..cart, since: hour(80) }
  expect hospital.books.shelf == before.shelf and hospital.books.ledger == before.ledger
  expect hospital.journal.entries.reversed()[..2].map(entry => entry.event)
    == [:repaired(1, cart.place), :sent_for_repair(1, cart.place)]
}

test "a cart in repair can't be handed over, unloaded, retired or sent again" {
  var hospital = after_handovers(each(2, 3, 4))
  hospital.apply(:send_for_repair(1), hour(10))
  for to in [Place.store, :ward(1), :pickup, :washing, :repair(:store), :repair(:pickup)] {
    expect move(edit hospital, 11, 1, to, counted: Counts(37, 60)) fails :out_of_turn(_, _)
  }

  for change in [Change.unload_cart(1), :retire_cart(1)] {
    expect hospital.apply(change, hour(11)) fails :not_in_store
  }

  expect hospital.apply(:send_for_repair(1), hour(11)) fails :in_repair
}

test "only a cart in repair comes back, and none leaves a ward without a count" {
  var hospital = after_handovers(1)
  expect hospital.apply(:send_for_repair(1), hour(10)) fails :count_needed
  expect hospital.apply(:return_from_repair(each(1, 2)), hour(10)) fails :not_in_repair
  for change in [Change.send_for_repair(9), :return_from_repair(9)] {
    expect hospital.apply(change, hour(10)) fails :no_such_cart
  }
}

test "linen that's found on a repaired cart still clears the ward that was blamed" {
  (handovers, next) = each((2, Place.washing), (3, Place.store))
  var hospital = after_handovers(handovers)
  for change in [Change.send_for_repair(1), :return_from_repair(1)] {
    hospital.apply(change, hour(10))
  }

  move(edit hospital, 11, 1, next, counted: Counts(39, 60))
  expect sheets_missing(hospital) == [1, 0, 0, 0]
}

test "a cart that's taken from a ward has the effect of a collection, and comes back as one" {
  (counted, unused) = (each(Counts(40, 60), Counts(37, 58)), each(Counts(0, 12), Counts(9, 12)))
  var collected = after_handovers(1)
  if each(false, true) { move(edit collected, 20, 2, :ward(1)) }
  var broken = copy collected
  move(edit collected, 30, 1, :pickup, counted: counted, unused: unused)
  move(edit broken, 30, 1, :repair(:pickup), counted: counted, unused: unused)
  expect broken.books.ledger == collected.books.ledger
  expect dispatch.plan(broken) == dispatch.plan(collected)
  expect broken.journal.needs_count(1)

  broken.apply(:return_from_repair(1), hour(80))
  expect broken.books.carts[1] == Cart { ..collected.books.carts[1], since: hour(80) }
}

test "a repair is no way round washing, or round the count of any other stage" {
  (handovers, back_to) = (each(0..4), each(Reentry.all))
  var hospital = after_handovers(handovers)
  if (handovers, back_to) != (1, Reentry.pickup) {
    expect move(edit hospital, 10, 1, :repair(back_to), counted: Counts {}) fails :out_of_turn(_, _)
    return
  }

  move(edit hospital, 10, 1, :repair(back_to))
  hospital.apply(:return_from_repair(1), hour(11))
  expect move(edit hospital, 12, 1, each(Place.ward(1), :store)) fails :out_of_turn(:pickup, _)
}

test "a ward can be removed while its last cart is in repair, and the cart still comes back" {
  var hospital = after_handovers(1)
  move(edit hospital, 10, 1, :repair(:pickup))
  for change in [Change.close_ward(1), :return_from_repair(1)] { hospital.apply(change, hour(11)) }
  expect hospital.carts_at(:pickup) == [1]
}

test "the sample's crew leaves carts in repair alone, and takes them on once they're back" {
  var hospital = sample.hospital_at(hour(0))
  broken = [Place.store, :ward(1), :pickup, :washing].map(place => hospital.carts_at(place)[0])
  move(edit hospital, 0, broken[1], :repair(:pickup), counted: Counts(30, 30))
  for cart in [broken[0], broken[2], broken[3]] { hospital.apply(:send_for_repair(cart), hour(0)) }
  away = broken.map(cart => hospital.books.carts[cart])
  for hours in 1..=72 { sample.work(edit hospital, hour(hours)) }
  expect broken.map(cart => hospital.books.carts[cart]) == away

  for cart in broken { hospital.apply(:return_from_repair(cart), hour(72)) }
  for hours in 73..=144 { sample.work(edit hospital, hour(hours)) }
  expect broken.all(cart => hospital.books.carts[cart].since > hour(72))
}
