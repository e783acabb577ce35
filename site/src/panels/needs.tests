import random
import test_tabs { css, role }
import ../rules/hospital { Hospital }
import ../rules/linen { Counts }
import ../rules/places { Place, WardId }
import ../rules/scenes {
  fill_journal, friday_at_15, hour, monday_at_15, move, only_alder, quiet_hospital,
  stocked_hospital, three_wards, tuesday_at_15,
}
import ../visits { busy_hospital, card, enter, open_hospital, open_hospital_at, round_list, rows }

expect [8, 6].map(owned => advice(owned, fleet.recommend(busy_hospital())))
  == ["so you can spare 2", "which is just right"]

test "before any circuit is timed, the page says what it assumes" with test_tabs {
  tab = open_hospital(busy_hospital())
  tab.click("Carts needed")
  expect tab.has_text(css(".circuit"), "taken to last 1d 12h")
  expect tab.texts(css(".recommendation > *")) == [
    "The wards need 6 carts",
    "You have 4, so add 2. Filling 6 would take another 42 sheets and 65 towels.",
  ]
}

test "a timed circuit sets each ward's carts" with test_tabs {
  var hospital = busy_hospital()
  move(edit hospital, -9, 3, :washing, counted: Counts(38, 60))
  move(edit hospital, -5, 3, :store, counted: Counts(38, 60))
  tab = open_hospital(hospital)
  tab.click("Carts needed")
  expect tab.is_visible("A circuit takes about 1d 5h")
  expect tab.texts(css(".leg")) == ["1d On a ward", "1h Soiled pickup", "4h Washing"]
  expect tab.attribute(css(".leg[data-stage=washing]"), "style") == "flex-grow: 241;"
  expect tab.count(css(".needed i")) == 5

  // For Birch, 2 loads × 29/24 days × 1.2 is 2.9.
  expect rows(tab) == [
    "Birch still a guess 24 120 2.00 1d 5h 3",
    "Alder learned from 1 collection 24 24 0.60 1d 5h 2",
  ]
}

test "a ward's row says if the floor sets its use" with test_tabs {
  tab = open_hospital(quiet_hospital(0))
  tab.click("Carts needed")
  expect rows(tab) == [
    "Birch still a guess 24 120 2.00 1d 12h 4",
    "Alder set by the floor, a quarter of its guess 6 6 0.15 1d 12h 2",
  ]
}

test "carts in repair are left out of those that you have, and are counted apart" with test_tabs {
  (away, on_board, advised) = each(
    (1, "You have 5 carts, plus 1 in repair", "You have 5, so add 6. Another 1 is in repair."),
    (6, "You have 0 carts, plus 6 in repair", "You have 0, so add 11. Another 6 are in repair."),
  )
  var hospital = three_wards()
  for cart in 1..=away { hospital.apply(:send_for_repair(cart), hour(monday_at_15)) }
  tab = open_hospital_at(hospital, monday_at_15)
  expect tab.texts(css(".finding"))[0] == "{on_board} Wards need 11"
  tab.click("Carts needed")
  expect tab.texts(css(".recommendation > *"))
    == ["The wards need 11 carts", "{advised} Filling 11 would take another 160 towels."]
}

test "a circuit whose start has left the journal is timed, across a reload" with test_tabs {
  set_time_limit(120s)
  var hospital = only_alder(monday_at_15)
  fill_journal(edit hospital, monday_at_15)
  move(edit hospital, tuesday_at_15, 1, :pickup, unused: Counts(16, 36))
  move(edit hospital, tuesday_at_15 + 2, 1, :washing)
  tab = open_hospital_at(hospital, friday_at_15)
  tab.press_in(card(1), "enter")
  tab.click("Put away")
  tab.reload()
  tab.click("Carts needed")
  expect tab.is_visible("A circuit takes about 4d")
  expect rows(tab) == ["Alder learned from 1 collection 24 24 0.60 4d 3"]
}

test "a removed ward's circuit is timed, with the stages that the journal has" with test_tabs {
  set_time_limit(120s)
  var hospital = only_alder(monday_at_15)
  hospital.apply(:add_ward("Birch", Counts(40, 60)), hour(monday_at_15))
  move(edit hospital, tuesday_at_15, 1, :pickup, unused: Counts(16, 36))
  hospital.apply(:close_ward(1), hour(tuesday_at_15))
  fill_journal(edit hospital, tuesday_at_15)
  move(edit hospital, tuesday_at_15 + 2, 1, :washing)
  move(edit hospital, friday_at_15, 1, :store)
  tab = open_hospital_at(hospital, friday_at_15)
  tab.click("Carts needed")
  expect tab.is_visible("A circuit takes about 4d")
  expect rows(tab) == ["Birch still a guess 40 60 1.00 4d 5"]
  expect tab.texts(css(".leg")) == ["2h Soiled pickup", "2d 22h Washing"]
  tab.click("Round")
  expect tab.is_visible("Nothing to count.")
}

// Alder is guessed to use 96 of each item a day, and cart 1 has come back after a day there.
fn busy_alder(carts: Int, unused: Counts) -> Hospital {
  var hospital = only_alder(monday_at_15, carts: carts)
  hospital.apply(:edit_ward(1, "Alder", Counts(96, 96)), hour(monday_at_15))
  move(edit hospital, tuesday_at_15, 1, :pickup, unused: unused)
  hospital
}

test "after a used-up cart, no fewer carts are called enough than the guess gives" with test_tabs {
  set_time_limit(120s)
  (carts, advised) = each(
    (2, "but you may need 5"),
    (1, "so add 1"),
    (4, "but you may need 5"),
    (5, "which is just right"),
    (6, "so you can spare 1"),
  )
  tab = open_hospital_at(busy_alder(carts, Counts(0, 20)), tuesday_at_15)
  tab.click("Carts needed")
  expect tab.texts(css(".recommendation > *"))[..2] == [
    "The wards need 2 carts",
    "You have {carts}, {advised}. There’s enough linen in the loop to fill 2.",
  ]
  expect tab.texts(css(".recommendation li")) == ["Alder may need 5"]
  expect rows(tab) == ["Alder learned from 1 collection 44 40 1.10 1d 12h 2"]
}

test "no ward is named if its cart had a sheet left, or its guess gives no more" with test_tabs {
  (unused, guess) = each((Counts(1, 20), Counts(96, 96)), (Counts(0, 20), Counts(40, 40)))
  var hospital = busy_alder(2, unused)
  hospital.apply(:edit_ward(1, "Alder", guess), hour(tuesday_at_15))
  tab = open_hospital_at(hospital, tuesday_at_15)
  tab.click("Carts needed")
  expect tab.texts(css(".recommendation > *")) == [
    "The wards need 2 carts",
    "You have 2, which is just right. There’s enough linen in the loop to fill 2.",
  ]
}

test "a used-up cart is forgotten with its entry, but its ward stays under Count" with test_tabs {
  set_time_limit(120s)
  var hospital = busy_alder(2, Counts(0, 20))
  fill_journal(edit hospital, tuesday_at_15, kept: 1)
  tab = open_hospital_at(hospital, tuesday_at_15)
  tab.click("Carts needed")
  expect tab.texts(css(".recommendation :is(h2, li)"))
    == ["The wards need 2 carts", "Alder may need 5"]
  tab.click("Round")
  expect round_list(tab, "Count") == ["Alder"]

  for step in ["Stock", "Add linen"] { tab.click(step) }
  enter(tab, "New linen", 1, 1)
  for step in ["Add", "Carts needed"] { tab.click(step) }
  expect rows(tab) == ["Alder still a guess 96 96 2.40 1d 12h 5"]
  expect tab.texts(css(".recommendation :is(h2, li)")) == ["The wards need 5 carts"]
  expect tab.has_text(css(".recommendation"), "You have 2, so add 3.")
  tab.click("Round")
  expect round_list(tab, "Count") == ["Alder"]
}

test "each ward in doubt is named with its own number, and a phone fits the names" with test_tabs {
  var hospital = three_wards(carts: 12)
  name = "Cardiothoracic {"W".repeat(40)}"
  hospital.apply(:edit_ward(3, name, Counts(96, 48)), hour(monday_at_15))
  for ward in 1..=3 { move(edit hospital, monday_at_15, ward, :ward(ward)) }
  for ward in 1..=3 { move(edit hospital, tuesday_at_15, ward, :pickup) }
  tab = open_hospital_at(hospital, tuesday_at_15)
  tab.resize(390, 800)
  tab.click(role(:tab, "Carts needed"))

  // Each used 44/66 a day, which takes 2 carts. Alder's guess gives no more than that.
  expect tab.texts(css(".recommendation li")) == ["Birch may need 4", "{name} may need 5"]
  expect tab.has_text(css(".recommendation"), "You have 12, so you can spare 1.")
  expect tab.has_text(css(".recommendation"), "makes 11 carts in all.")
  expect not tab.overflows_horizontally(css("html, .recommendation, .recommendation li"))
}

// Guesses are multiples of 24 and circuits are whole hours, so the test's sums need no rounding.
fn some_guess(edit dice: random.Rng) -> Counts { Counts(24 * dice.below(7), 24 * dice.below(7)) }

// `used_up` has the wards whose latest collected cart came back used up.
fn move_a_cart(
  edit hospital: Hospital,
  edit used_up: Set<WardId>,
  now: Int,
  edit dice: random.Rng,
) {
  number = 1 + dice.below(5)
  cart = copy hospital.books.carts[number]
  match cart.place {
    :store => {
      load = [Counts(40, 60), Counts(40, 60), Counts(0, 60), Counts(9, 0)][dice.below(4)]
      move(edit hospital, now, number, :ward(1 + dice.below(3)), counted: load)
    }
    :ward(ward) => {
      unused = Counts([0, 1, 30][dice.below(3)], [0, 1, 30][dice.below(3)]).at_most(cart.load)
      to = [Place.pickup, :repair(:pickup)][dice.below(2)]
      move(edit hospital, now, number, to, counted: cart.load, unused: unused)
      _ = used_up.swap_remove(ward)
      if unused.sheets == 0 < cart.load.sheets or unused.towels == 0 < cart.load.towels {
        used_up.add(ward)
      }
    }
    :repair(_) => hospital.apply(:return_from_repair(number), hour(now))
    else => for to in [Place.washing, :store] {
      move(edit hospital, now, number, to, counted: cart.load)
    }
  }
}

test "however a hospital is run, no used-up cart is taken to show that a guess is too high" (
  seed: u64,
) {
  var dice = random.new(seed), hospital = stocked_hospital(0), used_up = Set<WardId>(), now = 0
  for ward in 1..=3 {
    hospital.apply(:add_ward("Ward {ward}", some_guess(edit dice)), hour(0))
  }

  for _ in 0..40 {
    now += 2 * dice.below(6)
    ward = 1 + dice.below(3)
    match dice.below(8) {
      0 => hospital.apply(:edit_ward(ward, "Ward {ward}", some_guess(edit dice)), hour(now))
      1 => hospital.apply(:count_ward(ward, Counts(dice.below(3), 20)), hour(now))
      else => move_a_cart(edit hospital, edit used_up, now, edit dice)
    }

    advised = fleet.recommend(hospital)
    larger = advised.needs.map(need => {
      guess = hospital.wards[need.ward].guess

      // Loads of 40/60 a day, times the days in a circuit, plus 20%.
      by_guess = (max(guess.sheets * 3, guess.towels * 2) * (need.circuit / 1h)).ceil_div(2400)
      if used_up.has(need.ward) { max(need.carts, by_guess) } else { need.carts }
    })

    expect advised.needs.map(need => need.may_need) == larger
    enough = larger.sum()
    expect advice(enough, advised) == "which is just right"
    expect advice(enough + 2, advised) == "so you can spare 2"
    expect advice(advised.carts - 1, advised) == "so add 1"
    for owned in advised.carts..enough {
      expect advice(owned, advised) == "but you may need {enough}"
    }
  }
}
