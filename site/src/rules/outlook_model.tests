// The forecasts against a plain model of README.md's rules. The model keeps its own diary, and goes
// through it an hour at a time. It shares no code with the forecasts, so keep the two apart.
import random
import ./hospital { Hospital }
import ./linen { Counts, Item }
import ./outlook { Outlook, forecast }
import ./places { Place }
import ./scenes { hour, move, small_hospital }

// `left` is none while the cart is still on the ward. `company` has the visits that outlasted it.
data Visit {
  cart: Int,
  came: Int,
  load: Counts,
  left: Int? = none,
  unused: Counts = Counts {},
  company: List<Int> = [],
}

type Note = came(visit: Int) | left(visit: Int) | counted(Counts)
data Diary { guess: Counts, visits: List<Visit> = [], notes: List<(Int, Note)> = [] }

fn Diary.daily_use(self, item: Item) -> F64 {
  max(@counted_use(item), 0.25 * F64(@guess.get(item)))
}

fn Diary.counted_use(self, item: Item) -> F64 {
  var settled = copy @visits, uncounted = 0
  for staying in @visits {
    if staying.left is not none or staying.load.get(item) == 0 { continue }
    beside = @visits.filter(it => it.left is some(left) and it.came + left > 2 * staying.came)
    if not beside.is_empty() { uncounted += staying.load.get(item) }
    settled.retain(it => not beside.has(it))
  }

  held = min(@use_by(settled, item, 0), @use_by(@visits, item, uncounted))
  max(@use_by(@visits, item, 0), held)
}

fn Diary.use_by(self, visits: [Visit], item: Item, extra: Int) -> F64 {
  latest = visits.filter_map(visit => visit.left).max() else 0
  var taken = F64(extra), hours = Set<Int>()
  for visit in visits {
    left = visit.left else continue
    (load, unused) = (visit.load.get(item), visit.unused.get(item))
    if latest - left >= 168 or load == 0 { continue }
    had_more = visit.company.any(other => {
      @visits[other].load.get(item) > 0
        and F64(left - max(visit.came, @visits[other].came)) > 0.25 * F64(left - visit.came)
    })

    taken += if unused == 0 and not had_more { F64(load) * 1.1 } else { F64(max(0, load - unused)) }
    for covered in visit.came..left { hours.add(covered) }
  }

  for left in visits.filter_map(visit => visit.left) {
    if latest - left >= 168 { hours.retain(covered => covered >= left) }
  }

  hours.retain(covered => not @was_counted_out(item, covered))
  guessed = @guess.get(item) * max(0, 24 - hours.size)
  (taken * 24.0 + F64(guessed)) / F64(max(24, hours.size))
}

// Whether the ward was known to have none of the item, in the hour that starts at `time`.
fn Diary.was_counted_out(self, item: Item, time: Int) -> Bool {
  for (at, note) in reverse @notes {
    if at > time { continue }
    if note is :counted(clean) { return clean.get(item) == 0 }
    if note is :came(visit) and @visits[visit].load.get(item) > 0 { return false }
  }

  false
}

// `gone_at` is the hour at which the last piece went or will go, and is none if it never will.
data Stock { pieces: F64, gone_at: F64? }

fn Diary.stock(self, item: Item, now: Int) -> Stock {
  hourly = @daily_use(item) / 24.0
  var pieces = 0.0, reserve = 0.0, gone_at = 0.0

  // What each cart on the ward must still hold, by its visit.
  var surely_held = Map<Int, F64>()
  for time in 0..=now {
    if 0.0 < pieces <= hourly { gone_at = F64(time - 1) + pieces / hourly }
    pieces = max(0.0, pieces - hourly)
    reserve = min(reserve, pieces)
    for visit in surely_held.keys() { surely_held[visit] = max(0.0, surely_held[visit] - hourly) }

    for (at, note) in @notes {
      if at != time { continue }
      had_some = pieces > 0.0
      match note {
        :came(visit) => {
          surely_held[visit] = F64(@visits[visit].load.get(item))
          pieces += surely_held[visit]
        }
        :counted(clean) => {
          pieces = F64(clean.get(item))
          reserve = max(0.0, pieces - @brought(surely_held.keys(), item))
          for visit in surely_held.keys() { surely_held[visit] = 0.0 }
        }
        :left(visit) => {
          _ = surely_held.swap_remove(visit)
          pieces -= F64(@visits[visit].unused.get(item))
          pieces =
            pieces.clamp(surely_held.values().sum(), reserve + @brought(surely_held.keys(), item))
          reserve = min(reserve, pieces)
        }
      }

      if had_some and pieces == 0.0 { gone_at = F64(time) }
    }
  }

  if pieces == 0.0 { return Stock { pieces, gone_at } }
  Stock { pieces, gone_at: if hourly > 0.0 { F64(now) + pieces / hourly } else { none } }
}

fn Diary.brought(self, visits: [Int], item: Item) -> F64 {
  F64(visits.sum(visit => @visits[visit].load.get(item)))
}

fn Diary.out_at(self, now: Int) -> F64? {
  (sheets, towels) = (@stock(:sheets, now).gone_at, @stock(:towels, now).gone_at)
  match (@daily_use(:sheets) > 0.0, @daily_use(:towels) > 0.0) {
    (true, true) => min(try sheets, try towels)
    (true, false) => sheets
    (false, true) => towels
    (false, false) => max(try sheets, try towels)
  }
}

// None and all are as likely as anything between, since the rules turn on those.
fn some_of(all: Counts, edit dice: random.Rng) -> Counts {
  sheets = [0, all.sheets, dice.below(all.sheets + 1)]
  towels = [0, all.towels, dice.below(all.towels + 1)]
  Counts(sheets[dice.below(3)], towels[dice.below(3)])
}

fn move_a_cart(
  edit hospital: Hospital,
  edit diaries: List<Diary>,
  now: Int,
  edit dice: random.Rng,
) {
  cart = 1 + dice.below(4)
  load = hospital.books.carts[cart].load
  match copy hospital.books.carts[cart].place {
    :store => {
      (ward, packed) = (1 + dice.below(2), some_of(Counts(40, 60), edit dice))
      move(edit hospital, now, cart, :ward(ward), counted: packed)
      edit diary = diaries[ward - 1]
      diary.notes.push((now, :came(diary.visits.size)))
      diary.visits.push(Visit { cart, came: now, load: packed })
    }
    :ward(ward) => {
      unused = some_of(load, edit dice)
      counted = unused.plus(some_of(load.beyond(unused), edit dice))

      // The diary doesn't tell a repair from a collection, since the ward can't.
      to = if dice.below(4) == 0 { Place.repair(:pickup) } else { :pickup }
      move(edit hospital, now, cart, to, counted: counted, unused: unused)
      edit diary = diaries[ward - 1]
      visit = diary.visits.find_last_where(it => it.cart == cart) else panic("it never came")
      diary.visits[visit] = Visit { ..diary.visits[visit], left: now, unused }
      for other in 0..diary.visits.size {
        if diary.visits[other].left is none { diary.visits[visit].company.push(other) }
      }

      diary.notes.push((now, :left(visit)))
    }
    :pickup => move(edit hospital, now, cart, :washing, counted: load)
    :washing => move(edit hospital, now, cart, :store, counted: load)
    :repair(_) => hospital.apply(:return_from_repair(cart), hour(now))
  }
}

fn expect_agreement(outlook: Outlook, diary: Diary, now: Int) {
  for item in Item.all {
    expect (outlook.use.get(item) - diary.daily_use(item)).abs() < 1e-6
    expect (outlook.supply(item).left_at(hour(now)) - diary.stock(item, now).pieces).abs() < 1e-6

    // A tie can round either way here, so usage.tests has an exact one.
    over_floor = diary.counted_use(item) - 0.25 * F64(diary.guess.get(item))
    expect over_floor.abs() < 1e-6 or outlook.use.floored.has(item) == (over_floor < 0.0)
  }

  // But for the floor, what's called learned owes nothing to the guess.
  for item in Item.all {
    guessing_high = Diary { ..diary, guess: Counts(9999, 9999) }
    expect not outlook.use.is_learned or guessing_high.counted_use(item) == diary.counted_use(item)
  }

  out_at = diary.out_at(now)
  expect (outlook.shortage is none) == (out_at is none)
  if outlook.shortage is some(shortage) and out_at is some(hours) {
    // A forecast is rounded to the second.
    expect ((shortage.at - hour(0)).float_seconds() - hours * 3600.0).abs() < 0.51
  }
}

test "each ward's forecast agrees with a plain model, after every step of a long run" (seed: u64) {
  var dice = random.new(seed), hospital = small_hospital(), diaries = List<Diary>(), now = 0
  hospital.apply(:put_into_service(Counts(5000, 5000)), hour(0))
  for ward in 1..=2 {
    guess = some_of(Counts(24, 48), edit dice)
    hospital.apply(:edit_ward(ward, "Ward {ward}", guess), hour(0))
    diaries.push(Diary { guess })
  }

  for _ in 0..60 {
    // Half of the steps have the time of the one before, and a run lasts about twelve days.
    if dice.below(2) == 0 { now += dice.below(20) }
    if dice.below(6) == 0 {
      (ward, clean) = (1 + dice.below(2), some_of(Counts(70, 90), edit dice))
      hospital.apply(:count_ward(ward, clean), hour(now))
      diaries[ward - 1].notes.push((now, :counted(clean)))
    } else {
      move_a_cart(edit hospital, edit diaries, now, edit dice)
    }

    for index, diary in diaries { expect_agreement(forecast(hospital, index + 1), diary, now) }
  }
}
