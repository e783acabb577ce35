import random
import ./scenes { fill_journal, hour, move, sheets_missing, small_hospital }

test "a handover is written in the journal" {
  var hospital = small_hospital()
  move(edit hospital, 1, 2, :ward(1))
  move(edit hospital, 9, 2, :pickup, counted: Counts(39, 60), unused: Counts(5, 6))
  some(entry) = hospital.journal.entries.last() else panic("the journal is empty")
  :moved(moved) = entry.event else panic("that isn't a handover")
  expect (entry.at, moved.since, moved.from) == (hour(9), hour(1), Place.ward(1))
  expect [moved.expected, moved.counted, moved.unused, moved.difference.lost]
    == [Counts(40, 60), Counts(39, 60), Counts(5, 6), Counts(1, 0)]
}

test "a handover is charged by its count, and adds unknown linen only if that's accepted" {
  var hospital = small_hospital()
  move(edit hospital, 1, 1, :ward(1))
  move(edit hospital, 2, 1, :pickup, counted: Counts(37, 60))
  expect hospital.books.ledger.tally(:ward(1)).lost == Counts(3, 0)
  expect move(edit hospital, 3, 1, :washing, counted: Counts(41, 60)) fails :unknown_linen(_)

  count = Count { pieces: Counts(41, 58), accepted: Counts(1, 0) }
  hospital.apply(:hand_over(Handover { cart: 1, to: :washing, count }), hour(3))
  tally = hospital.books.ledger.tally(:pickup)
  expect (tally.lost, tally.found) == (Counts(0, 2), Counts {})
  expect hospital.books.ledger.tally(:ward(1)).found == Counts(3, 0)
  expect hospital.books.ledger.put_into_service == Counts(201, 300)
}

test "more can't be unused than was counted" {
  var hospital = small_hospital()
  move(edit hospital, 1, 1, :ward(1))
  expect move(edit hospital, 2, 1, :pickup, unused: Counts(41, 0)) fails :more_unused_than_counted
}

test "a ward needs a name of its own" {
  var hospital = small_hospital()
  expect hospital.apply(:add_ward(" ", Counts {}), hour(0)) fails :blank_name
  expect hospital.apply(:add_ward(" ALDER ", Counts {}), hour(0)) fails :name_taken
  expect hospital.apply(:edit_ward(2, "alder", Counts {}), hour(0)) fails :name_taken
  hospital.apply(:edit_ward(1, " alder ", Counts {}), hour(0))
  expect hospital.name_of(:ward(1)) == "alder"
}

test "a ward closes only once its carts have gone, and then takes no more" {
  var hospital = small_hospital()
  move(edit hospital, 1, 1, :ward(1))
  expect hospital.apply(:close_ward(1), hour(2)) fails :ward_has_carts
  move(edit hospital, 2, 1, :pickup)
  hospital.apply(:close_ward(1), hour(2))
  expect hospital.open_wards() == [2]
  expect move(edit hospital, 3, 2, :ward(1)) fails :no_such_ward
}

test "a removed ward can't be changed, and a new one can take its name but not its number" {
  var hospital = small_hospital()
  hospital.apply(:close_ward(1), hour(1))
  for change in [Change.count_ward(1, Counts {}), :edit_ward(1, "Ash", Counts {}), :close_ward(1)] {
    expect hospital.apply(change, hour(1)) fails :no_such_ward
  }

  hospital.apply(:add_ward("Alder", Counts {}), hour(2))
  expect hospital.open_wards() == [2, 3]
  expect hospital.wards.values().map(ward => ward.name) == ["Alder", "Birch", "Alder"]
}

test "a new ward replaces no other, even if a backup has a gap in its numbers" {
  var hospital = Hospital()
  hospital.apply(:add_ward("Alder", Counts {}), hour(0))
  hospital = json.decode<Hospital>(json.encode(hospital).replace("[[1,", "[[2,"))
  hospital.apply(:add_ward("Birch", Counts {}), hour(0))
  expect hospital.open_wards() == [2, 3]
}

test "a retired cart leaves its linen on the shelf, and its number isn't used again" {
  var hospital = small_hospital()
  for to in [Place.ward(1), :pickup, :washing, :store] { move(edit hospital, 1, 4, to) }
  hospital.apply(:retire_cart(4), hour(2))
  hospital.apply(:add_cart, hour(2))
  expect hospital.books.shelf == Counts(200, 300)
  expect hospital.carts_at(:store) == [1, 2, 3, 5]
}

test "whatever is done to a hospital, it's read back as it was saved" (changes: List<Change>) {
  var hospital = small_hospital()
  move(edit hospital, 1, 1, :ward(1))
  for change in changes {
    hospital.apply(change, hour(2)) catch _ {}
  }

  expect json.try_decode<Hospital>(json.encode(hospital)) == hospital
}

test "a count that would overflow the totals is refused" {
  var hospital = small_hospital()
  huge = Counts(0, 9223372036854775508)
  expect hospital.apply(:put_into_service(huge), hour(0)) fails :count_too_large
}

test "a saved hospital isn't read if it has a cart on a removed ward" {
  var hospital = small_hospital()
  is_delivered = each(false, true)
  if is_delivered { move(edit hospital, 1, 1, :ward(1)) }
  saved = json.encode(hospital).replace(`"is_closed":false`, `"is_closed":true`)
  expect (json.try_decode<Hospital>(saved) is none) == is_delivered
}

test "a doubled space doesn't make a new name" {
  var hospital = Hospital()
  hospital.apply(:add_ward("Ward 1", Counts {}), hour(0))
  expect hospital.apply(:add_ward("Ward  1", Counts {}), hour(0)) fails :name_taken
}

test "nothing that can't be seen makes a name, or tells two apart" {
  space = each(" ", "  ", "\t", "\n", "\u{a0}", " \u{2009}")
  hidden = each("", "\u{200b}", "\u{ad}", "\u{200e}", "\u{feff}")
  var hospital = small_hospital()
  hospital.apply(:add_ward("Ward 1", Counts {}), hour(0))
  twin = "{hidden}{space}Wa{hidden}rd{space}{hidden} 1"
  expect hospital.apply(:add_ward(twin, Counts {}), hour(0)) fails :name_taken
  expect hospital.apply(:edit_ward(1, twin, Counts {}), hour(0)) fails :name_taken
  expect hospital.apply(:add_ward("{hidden}{space}", Counts {}), hour(0)) fails :blank_name
  expect hospital.apply(:add_ward("{twin}0", Counts {}), hour(0)) succeeds
}

fn miscounted_off_alder() -> Hospital {
  var hospital = small_hospital()
  move(edit hospital, 0, 1, :ward(1))
  move(edit hospital, 1, 1, :pickup, counted: Counts(4, 60))
  hospital
}

test "linen that's found at the next stop clears the ward that was blamed" {
  var hospital = miscounted_off_alder()
  move(edit hospital, 2, 1, :washing, counted: Counts(38, 60))
  expect sheets_missing(hospital) == [2, 0, 0, 0]
}

test "a find cancels its own cart's shortfalls, latest first, and then is the finder's" {
  (washed, missing) = each((36, [4, 10, 0, 0]), (43, [0, 10, 0, -3]))
  var hospital = small_hospital()
  move(edit hospital, 0, 2, :ward(2))
  move(edit hospital, 1, 2, :pickup, counted: Counts(30, 60))
  move(edit hospital, 2, 1, :ward(1))
  move(edit hospital, 3, 1, :pickup, counted: Counts(35, 60))
  move(edit hospital, 4, 1, :washing, counted: Counts(32, 60))
  move(edit hospital, 5, 1, :store, counted: Counts(washed, 60))
  expect sheets_missing(hospital) == missing
}

// A plain model of one item's losses, which goes a piece at a time. `blamed` has a place for each
// piece that a cart is still short of. It shares no code with the ledger, so keep the two apart.
data Blame { missing: Map<Place, Int> = Map(), blamed: Map<CartNumber, List<Place>> = Map() }

// `cart` is none for the shelf.
fn Blame.count(edit self, cart: CartNumber?, place: Place, expected: Int, counted: Int) {
  for _ in counted..expected {
    @missing.get_or_insert(place, 0) += 1
    if cart is some(number) { @blamed[number].push(place) }
  }

  for _ in expected..counted {
    if @missing.values().sum() == 0 { return }
    own = if cart is some(number) { @blamed[number].pop() } else { none }
    @missing.get_or_insert(own else place, 0) -= 1
  }
}

test "each place's losses agree with a plain model, however carts and the shelf are miscounted" (
  seed: u64,
) {
  var dice = random.new(seed), hospital = small_hospital(), models = [Blame {}, Blame {}]
  hospital.apply(:put_into_service(Counts(5000, 5000)), hour(0))
  for now in 0..80 {
    number = 1 + dice.below(3)
    cart = copy hospital.books.carts[number]
    (is_shelf, is_broken) = (dice.below(8) == 0, dice.below(6) == 0)
    expected = if is_shelf { copy hospital.books.shelf } else { cart.load }
    slip = Counts(dice.below(12), dice.below(12))
    count = Count { pieces: expected.plus(slip).beyond(Counts(6, 6)), accepted: slip }
    if is_shelf {
      hospital.apply(:count_shelf(count), hour(now))
    } else if cart.place is :store {
      move(edit hospital, now, number, :ward(1 + dice.below(2)))
      for edit model in models { model.blamed[number] = [] }
      continue
    } else if cart.place is :repair(_) {
      hospital.apply(:return_from_repair(number), hour(now))
      continue
    } else if is_broken and cart.place is not :ward(_) {
      hospital.apply(:send_for_repair(number), hour(now))
      continue
    } else {
      next = [Place.pickup, :washing, :store][Int(cart.place.stage()) - 1]
      to = if is_broken { Place.repair(:pickup) } else { next }
      hospital.apply(:hand_over(Handover { cart: number, to, count }), hour(now))
    }

    for index, item in Item.all {
      edit model = models[index]
      (before, after) = (expected.get(item), count.pieces.get(item))
      if is_shelf {
        model.count(none, :store, before, after)
      } else {
        model.count(number, cart.place, before, after)
      }

      for place in [Place.store, :ward(1), :ward(2), :pickup, :washing] {
        expect hospital.books.ledger.tally(place).missing(item) == (model.missing.get(place) else 0)
      }
    }
  }
}

test "a shortfall is still cancelled once it has dropped out of the journal" {
  var hospital = miscounted_off_alder()
  fill_journal(edit hospital, 1, filler: :count_ward(2, Counts {}))
  move(edit hospital, 2, 1, :washing, counted: Counts(38, 60))
  expect sheets_missing(hospital) == [2, 0, 0, 0]
}
