import ./linen { Counts }
import ./outlook { forecast }
import ./places { Place }
import ./scenes { fill_journal, hour, move, small_hospital }

// At 24 a day, a sheet goes every hour.
fn sheets(hospital: Hospital) -> Supply { estimate(hospital, 1, :sheets, 24.0) }

fn with_delivery() -> Hospital {
  var hospital = small_hospital()
  move(edit hospital, 2, 1, :ward(1))
  hospital
}

test "a ward that has never had a cart has been out since it opened" {
  expect sheets(small_hospital()).runs_out() == hour(0)
}

test "a delivery adds to what's left" {
  var hospital = with_delivery()
  expect sheets(hospital).runs_out() == hour(42) and sheets(hospital).left_at(hour(14)) == 28.0
  move(edit hospital, 14, 2, :ward(1), counted: Counts(10, 0))
  move(edit hospital, 15, 3, :ward(2))
  expect sheets(hospital).runs_out() == hour(52)
}

test "time with no linen isn't taken out of the next delivery" {
  var hospital = with_delivery()
  move(edit hospital, 50, 2, :ward(1))
  expect sheets(hospital).runs_out() == hour(90) and sheets(hospital).left_at(hour(45)) == 0.0
}

test "a ward is out once its last cart goes, if it wasn't before" {
  (collected, out) = each((10, 10), (60, 42))
  var hospital = with_delivery()
  move(edit hospital, collected, 1, :pickup)
  expect sheets(hospital).runs_out() == hour(out)
}

test "after a swap the ward has just the new cart, however much the old one took away" {
  var hospital = with_delivery()
  move(edit hospital, 26, 2, :ward(1))
  move(edit hospital, 26, 1, :pickup, unused: Counts(each(0, 16, 40), 0))
  expect sheets(hospital).runs_out() == hour(66)
}

test "a cart that's taken back untouched leaves the ward as it was" {
  var hospital = with_delivery()
  move(edit hospital, 14, 2, :ward(1))
  move(edit hospital, 20, 2, :pickup, unused: Counts(40, 60))
  expect sheets(hospital).runs_out() == hour(42)
}

test "a count on the ward replaces the estimate, and a collection doesn't undo it" {
  var hospital = with_delivery()
  move(edit hospital, 3, 2, :ward(1))
  hospital.apply(:count_ward(1, Counts(10, 0)), hour(4))
  expect sheets(hospital).runs_out() == hour(14)
  move(edit hospital, 4, 1, :pickup, unused: Counts(3, 0))
  expect sheets(hospital).runs_out() == hour(11)
}

test "a count from before a cart came says nothing of that cart, whatever the clock said" {
  // The sample's clock stands still between changes, and a real one can be put back.
  var hospital = with_delivery()
  hospital.apply(:count_ward(1, Counts(5, 0)), hour(each(25, 26, 27)))
  move(edit hospital, 26, 2, :ward(1))
  move(edit hospital, 26, 1, :pickup, unused: Counts(16, 0))
  expect sheets(hospital).runs_out() == hour(66)
}

test "linen that isn't used never runs out" {
  expect estimate(with_delivery(), 1, :sheets, 0.0).runs_out() is none
}

test "a cart still counts after its delivery has dropped out of the journal" {
  var hospital = with_delivery()
  fill_journal(edit hospital, 3, filler: :count_ward(2, Counts {}))
  expect sheets(hospital).runs_out() == hour(42)
}

test "a collection leaves no more than the reserve and what the other carts came with" {
  var hospital = with_delivery()
  move(edit hospital, 3, 2, :ward(1), counted: Counts(30, 0))
  hospital.apply(:count_ward(1, Counts(100, 0)), hour(4))
  move(edit hospital, 5, 1, :pickup)
  expect sheets(hospital).left_at(hour(5)) == 60.0

  // The next count replaces that reserve of 30.
  (clean, reserve) = each((100, 70), (35, 5), (30, 0))
  hospital.apply(:count_ward(1, Counts(clean, 0)), hour(6))
  move(edit hospital, 7, 2, :pickup, counted: Counts(30, 0))
  expect sheets(hospital).runs_out() == hour(7 + reserve)

  // A count after the collection stands, though there's no cart.
  hospital.apply(:count_ward(1, Counts(6, 0)), hour(8))
  expect sheets(hospital).runs_out() == hour(14)
}

test "a clock that's put back gives a ward no linen" {
  var hospital = with_delivery()
  move(edit hospital, 1, 2, :ward(1), counted: Counts(10, 0))
  expect sheets(hospital).left_at(hour(1)) == 50.0
}

test "carts whose deliveries have dropped out still count in the order that they came" {
  var hospital = with_delivery()
  move(edit hospital, 50, 2, :ward(1))
  fill_journal(edit hospital, 50, filler: :count_ward(2, Counts {}))
  if each(false, true) { move(edit hospital, 51, 1, :pickup) }
  expect sheets(hospital).runs_out() == hour(90) and sheets(hospital).left_at(hour(12)) == 30.0
}

test "a ward that's counted empty is out, though its last entry was dated a year ahead" {
  var hospital = with_delivery()
  move(edit hospital, 8770, 1, :pickup)
  hospital.apply(:count_ward(1, Counts {}), hour(11))
  expect sheets(hospital).runs_out() == hour(11)
}

test "a count puts the forecast right, whatever dates came before it" (
  opened: i16,
  earlier: List<(i16, Bool)>,
  clean: u8,
) {
  var hospital = small_hospital(opened: opened)
  for (at, is_first) in earlier {
    cart = if is_first { 1 } else { 2 }
    is_clean = hospital.books.place_of(cart) is some(:store)
    stops: List<Place> = if is_clean { [:ward(1)] } else { [:pickup, :washing, :store] }
    for to in stops { move(edit hospital, at, cart, to) }
  }

  hospital.apply(:count_ward(1, Counts(clean, 0)), hour(0))
  out = sheets(hospital).runs_out() else panic("it uses sheets")
  expect sheets(hospital).left_at(hour(0)) == F64(clean)
  if clean == 0 { expect out <= hour(0) } else { expect out == hour(clean) }
}

fn left_on_alder(hospital: Hospital, at: Int) -> List<F64> {
  Item.all.map(item => forecast(hospital, 1).supply(item).left_at(hour(at)).round())
}

test "linen that was counted on a ward with no cart outlasts a cart's visit" {
  var hospital = small_hospital()
  hospital.apply(:count_ward(1, Counts(100, 100)), hour(0))
  move(edit hospital, 1, 1, :ward(1))
  move(edit hospital, 2, 1, :pickup, unused: Counts(40, 60))
  expect left_on_alder(hospital, 2) == [98.0, 98.0]
}

test "what a count shows beyond a cart's load stays when the cart goes" {
  var hospital = small_hospital()
  move(edit hospital, 0, 1, :ward(1))
  hospital.apply(:count_ward(1, Counts(100, 100)), hour(24))
  move(edit hospital, 24, 1, :pickup, unused: Counts(16, 36))
  expect left_on_alder(hospital, 24) == [60.0, 40.0]
}

test "a reserve that has been used doesn't come back with a delivery" {
  var hospital = small_hospital()
  hospital.apply(:count_ward(1, Counts(10, 10)), hour(0))
  move(edit hospital, 24, 1, :ward(1))
  move(edit hospital, 25, 1, :pickup, unused: Counts(20, 20))
  expect left_on_alder(hospital, 25) == [0.0, 0.0]
  expect forecast(hospital, 1).urgency(hour(25)) is :out
}

test "carts that come and go untouched leave a ward just the linen that it had" (
  kept: u8,
  visits: [(u8, u8); 3],
) {
  var hospital = small_hospital(), now = 0
  hospital.apply(:count_ward(1, Counts(kept, 0)), hour(0))
  for index, (wait, stay) in visits {
    now += wait % 24
    move(edit hospital, now, index + 1, :ward(1))
    now += stay % 24
    move(edit hospital, now, index + 1, :pickup, unused: Counts(40, 60))
    expect (sheets(hospital).left_at(hour(now)) - F64(max(0, kept - now))).abs() < 1e-6
  }
}
