import ./outlook { Shortage }
import ./scenes { hour, move, quiet_hospital, small_hospital }

// The cart visits Alder, and is back in the store within the hour with `load` still on it.
fn return_untouched(edit hospital: Hospital, at: Int, cart: Int, load: Counts) {
  move(edit hospital, at, cart, :ward(1), counted: load)
  move(edit hospital, at, cart, :pickup, counted: load, unused: load)
  for to in [Place.washing, :store] { move(edit hospital, at, cart, to, counted: load) }
}

test "the ward that runs out first is served first, though it has more linen and had it later" {
  var hospital = small_hospital()
  move(edit hospital, 0, 1, :ward(1), counted: Counts(20, 30))
  move(edit hospital, 1, 2, :ward(2))
  planned = plan(hospital)
  expect planned.ranking.map(ranked => ranked.name) == ["Birch", "Alder"]
  expect planned.ranking[0].shortage == Shortage { at: hour(13), item: :towels }
  expect planned.ranking[1].shortage == Shortage { at: hour(20), item: :sheets }
  expect planned.advice == :deliver(Delivery { ward: 2, cart: 3, load: Counts(40, 60) })
}

test "of two wards that are out, the one that has been out longer comes first" {
  var hospital = small_hospital()
  expect plan(hospital).ranking[0].name == "Alder"
  return_untouched(edit hospital, 1, 1, Counts(40, 60))
  expect plan(hospital).ranking[0].name == "Birch"
}

test "the cart that has waited longest goes, unless the shelf can't fill it" {
  var hospital = small_hospital()
  return_untouched(edit hospital, 1, 1, Counts(38, 60))
  expect plan(hospital).advice == :deliver(Delivery { ward: 2, cart: 2, load: Counts(40, 60) })
  hospital.apply(:write_off(Counts(161, 0)), hour(1))
  expect plan(hospital).advice == :deliver(Delivery { ward: 2, cart: 1, load: Counts(39, 60) })
}

// Carts 4, 3, 2 and 1 come back in that order with these loads. The shelf is bare, and Birch, which
// comes first, uses only `item`.
fn cart_for(item: Item, loads: [Counts]) -> CartNumber? {
  var hospital = small_hospital()
  for index, load in loads { return_untouched(edit hospital, index + 1, 4 - index, load) }
  guess = if item is :sheets { Counts(24, 0) } else { Counts(0, 24) }
  hospital.apply(:edit_ward(2, "Birch", guess), hour(5))
  hospital.apply(:write_off(hospital.books.shelf), hour(5))
  :deliver(next) = plan(hospital).advice else return none
  expect next.ward == 2 and next.load == loads[4 - next.cart]
  next.cart
}

test "the cart with the most of what the ward lacks goes, though another is fuller" {
  loads = [Counts(20, 40), Counts(21, 1), Counts(1, 41)]
  expect cart_for(:sheets, loads) == 3 and cart_for(:towels, loads) == 2
}

test "among carts with as much of that, the fullest goes, though another has waited longer" {
  expect cart_for(:sheets, [Counts(20, 10), Counts(20, 11), Counts(20, 9)]) == 3
  expect cart_for(:towels, [Counts(10, 20), Counts(11, 20), Counts(9, 20)]) == 3
}

test "among the fullest, the one that has waited longest goes, whatever its number" {
  expect cart_for(:sheets, [Counts(20, 9), Counts(20, 10), Counts(20, 10), Counts(20, 10)]) == 3
}

test "no cart goes without any of what the ward lacks" {
  expect cart_for(:towels, [Counts(40, 0)]) is none
}

test "a ward that uses nothing comes last while it has linen, and is out without any" {
  var hospital = small_hospital()
  hospital.apply(:edit_ward(1, "Alder", Counts {}), hour(0))
  move(edit hospital, 0, 2, :ward(2))
  expect plan(hospital).ranking[0].name == "Alder"
  move(edit hospital, 0, 1, :ward(1))
  expect plan(hospital).ranking[1].shortage is none
}

test "a ward that uses nothing has only been out since its last piece went" {
  var hospital = small_hospital()
  hospital.apply(:edit_ward(1, "Alder", Counts {}), hour(0))
  move(edit hospital, 0, 1, :ward(1), counted: Counts(0, 10))
  move(edit hospital, 0, 2, :ward(2))
  move(edit hospital, 20, 1, :pickup, counted: Counts(0, 10), unused: Counts(0, 10))

  // Alder has never had a sheet, but it still had towels when Birch ran out.
  ranking = plan(hospital).ranking
  expect ranking.map(ranked => ranked.name) == ["Birch", "Alder"]
  expect ranking[0].shortage == Shortage { at: hour(12), item: :towels }
  expect ranking[1].shortage == Shortage { at: hour(20), item: :towels }
}

test "the advice says what's lacking when there can be no delivery" {
  var hospital = Hospital()
  expect plan(hospital).advice is :no_wards
  hospital.apply(:add_ward("Alder", Counts(1, 1)), hour(0))
  expect plan(hospital).advice is :no_clean_cart
  hospital.apply(:add_cart, hour(0))
  expect plan(hospital).advice is :no_linen(:sheets)
}

test "a ward isn't passed over because a spare cart came back untouched" {
  var hospital = small_hospital()
  for cart in [1, 2] { move(edit hospital, 0, cart, :ward(1)) }
  move(edit hospital, 24, each(1, 2), :pickup, unused: Counts(40, 60))
  move(edit hospital, 100, 3, :ward(2))

  // Alder has been using its other cart, whose sheets went days ago.
  first = plan(hospital).ranking[0]
  expect first.name == "Alder" and first.shortage == Shortage { at: hour(40), item: :sheets }
}

// The only ward gets through a cart's 40 sheets, and 40 towels, every `period` hours, and its
// oldest cart is then collected. It's sent a cart whenever it shows as out or urgent. Returns how
// many it has at the end of each hour.
fn carts_held(guess: Int, period: Int, days: Int) -> List<Int> {
  var hospital = Hospital(), held = List<Int>()
  hospital.apply(:add_ward("Alder", Counts(guess, guess)), hour(0))
  hospital.apply(:put_into_service(Counts(9000, 9000)), hour(0))
  for _ in 0..12 { hospital.apply(:add_cart, hour(0)) }
  for now in 0..=days * 24 {
    if now % period == 0 and hospital.carts_at(:ward(1)).first() is some(oldest) {
      move(edit hospital, now, oldest, :pickup, unused: Counts(0, 20))
      for to in [Place.washing, :store] { move(edit hospital, now, oldest, to) }
    }

    planned = plan(hospital)
    if planned.ranking[0].urgency(hour(now)) is :out | :urgent
        and planned.advice is :deliver(next) {
      move(edit hospital, now, next.cart, :ward(1))
    }

    held.push(hospital.carts_at(:ward(1)).size)
  }

  held
}

test "a steady ward that's served as suggested for eight weeks always has one or two carts" {
  held = carts_held(48, 20, 56)
  expect held.min() == 1 and held.max() == 2
}

type Period = Int where 8 <= it <= 60

test "carts don't pile up on a steady ward, whatever its pace" (period: Period) {
  // That's 24 collections at any pace.
  held = carts_held(40 * 24 / period, period, period)
  expect held.min() == 1 and held.all(carts => carts <= 2)
}

test "a ward whose cart came back untouched is still served, as far as its guess says" {
  var hospital = quiet_hospital(48)
  alder = forecast(hospital, 1)
  expect (alder.use.sheets, alder.use.towels) == (6.0, 6.0)
  expect alder.shortage == Shortage { at: hour(52), item: :sheets }
  expect plan(hospital).advice is :deliver(Delivery { ward: 1, .. })

  hospital.apply(:edit_ward(1, "Alder", Counts(4, 0)), hour(48))
  edited = forecast(hospital, 1)
  expect (edited.use.sheets, edited.use.towels) == (1.0, 0.0)
  expect plan(hospital).advice is :deliver(Delivery { ward: 2, .. })
}
