const start = Moment.epoch()

fn count(sheets: Int, towels: Int) -> Count { Count { pieces: Counts(sheets, towels) } }

// Cart 1 is on ward 7 with 40 sheets and 60 towels, and the shelf has 60 and 90.
fn with_cart_on_ward() -> Books {
  var books = Books()
  books.put_into_service(Counts(100, 150))
  number = books.add_cart(start)
  _ = books.hand_over(number, :ward(7), count(40, 60), start)
  books
}

test "each shortfall round the loop is charged to the place that the cart left" {
  var books = with_cart_on_ward()
  _ = books.hand_over(1, :pickup, count(37, 60), start)
  _ = books.hand_over(1, :washing, count(37, 58), start)
  _ = books.hand_over(1, :store, count(36, 54), start + 9h)
  expect [Place.store, :ward(7), :pickup, :washing].map(place => books.ledger.tally(place).lost)
    == [Counts(0, 0), Counts(3, 0), Counts(0, 2), Counts(1, 4)]
  expect books.ledger.tally(:washing).handled == Counts(37, 58)
  expect books.carts.get(1)
    == Cart { place: :store, load: Counts(36, 54), since: start + 9h, circuits: 1 }
  expect books.shelf == Counts(60, 90)
}

test "a soiled cart can only go to washing" {
  var books = with_cart_on_ward()
  _ = books.hand_over(1, :pickup, count(40, 60), start)
  for to in [Place.ward(7), :ward(8), :store, :pickup] {
    expect books.hand_over(1, to, count(40, 60), start) fails :out_of_turn(:pickup, _)
  }

  expect books.unload(1) fails :not_in_store
  expect books.retire(1) fails :not_in_store
}

test "a cart can't be packed with more than the store has" {
  var books = with_cart_on_ward()
  number = books.add_cart(start)
  expect books.hand_over(number, :ward(7), count(61, 90), start) fails :not_enough_linen(Counts {
    sheets: 1,
    towels: 0,
  })

  _ = books.hand_over(number, :ward(7), count(60, 90), start)
  expect books.shelf.is_empty()
}

test "linen that was never put into service has to be accepted" {
  var books = with_cart_on_ward()
  expect books.hand_over(1, :pickup, count(45, 60), start) fails :unknown_linen(Counts {
    sheets: 5,
    towels: 0,
  })

  _ = books.hand_over(1, :pickup, Count { ..count(45, 60), accepted: Counts(5, 0) }, start)
  expect books.ledger.put_into_service == Counts(105, 150)
}

test "the shelf can be counted, and worn linen written off it" {
  var books = with_cart_on_ward()
  expect books.count_shelf(count(58, 90)).lost == Counts(2, 0)
  expect books.write_off(Counts(59, 0)) fails :not_enough_linen(_)
  books.write_off(Counts(8, 10))
  expect books.shelf == Counts(50, 80)
  expect books.ledger.tally(:store).lost == Counts(2, 0) and books.ledger.worn_out == Counts(8, 10)
}

test "saved books are read back, unless they don't balance" {
  books = with_cart_on_ward()
  saved = json.encode(books)
  expect json.try_decode<Books>(saved) == books
  expect json.try_decode<Books>(saved.replace(`"sheets":40`, `"sheets":41`)) is none
}
