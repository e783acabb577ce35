// The round against a slow model of README.md's rules. The model really makes each handover, and
// forecasts afresh after it. It shares none of the planning, so keep the two apart.
import random
import ./dispatch { Delivery }
import ./hospital { Hospital }
import ./linen { Counts, Item }
import ./outlook { Outlook }
import ./places { Place, WardId }
import ./round { Cause, Collection, Round, Short, plan_round }
import ./scenes { hour, move, stocked_hospital }
import ./supply

fn fails_by(outlook: Outlook, until: Int) -> Bool {
  outlook.shortage is some(first) and first.at < hour(until)
}

fn best_for(hospital: Hospital, ward: WardId, item: Item) -> Delivery? {
  var best: Delivery? = none
  for cart in hospital.carts_at(:store) {
    load = hospital.books.carts[cart].load.plus(hospital.books.shelf).at_most(hospital.full_load)
    to_beat = best?.load else Counts {}
    if load.get(item) > 0
        and (load.get(item), load.total()) > (to_beat.get(item), to_beat.total()) {
      best = Delivery { ward, cart, load }
    }
  }

  best
}

fn deliver_all(edit hospital: Hospital, now: Int, until: Int) -> (List<Delivery>, List<Short>) {
  var made = List<Delivery>(), causes = Map<WardId, Cause>()
  while not hospital.carts_at(:store).is_empty() {
    ranking = dispatch.plan(hospital).ranking
    first = ranking.first_where(it => fails_by(it, until) and not causes.has(it.ward)) else break
    if best_for(hospital, first.ward, first.shortage?.item else :sheets) is some(next) {
      move(edit hospital, now, next.cart, :ward(next.ward), counted: next.load)
      made.push(next)
    } else {
      causes[first.ward] = :no_linen
    }
  }

  short = dispatch.plan(hospital).ranking.filter(it => fails_by(it, until)).filter_map(it => {
    Short {
      ward: it.ward,
      shortage: try it.shortage,
      cause: causes.get(it.ward) else :no_clean_cart,
    }
  })

  (made, short)
}

fn left_of(hospital: Hospital, today: Outlook, item: Item, now: Int) -> F64 {
  supply.estimate(hospital, today.ward, item, today.use.get(item)).left_at(hour(now))
}

// The reserve is all that a ward would have with no cart.
fn reserve_of(take hospital: Hospital, today: Outlook, item: Item, now: Int) -> F64 {
  for cart in hospital.carts_at(:ward(today.ward)) {
    move(edit hospital, now, cart, :pickup, counted: Counts {})
  }

  left_of(hospital, today, item, now)
}

fn oldest_first(hospital: Hospital, ward: WardId) -> List<Int> {
  var carts = List<Int>()
  for entry in hospital.journal.entries {
    :moved(moved) = entry.event else continue
    carts.retain(cart => cart != moved.cart)
    if moved.to == :ward(ward) { carts.push(moved.cart) }
  }

  carts
}

// Returns what's unused on the ward's oldest cart, if that can go.
fn spare_share(hospital: Hospital, today: Outlook, now: Int, until: Int) -> Counts? {
  loads = oldest_first(hospital, today.ward).map(cart => hospital.books.carts[cart].load)
  var unused = List<Int>(), has_spent_share = false
  for item in Item.all {
    (left, hourly) = (left_of(hospital, today, item, now), today.use.get(item) / 24.0)
    newer = F64(loads[1..].sum(load => load.get(item)))
    share = max(0.0, left - reserve_of(hospital, today, item, now) - newer)
    if share < 1.0 - 1e-7 and loads[0].get(item) > 0 and hourly > 0.0 { has_spent_share = true }

    // A forecast is rounded to the second.
    wanted = min(left, hourly * (F64(until - now) - 0.5 / 3600.0))
    if left - share < wanted - 1e-7 { return none }
    unused.push((share + 1e-7).floor().to_int() else panic("a share is finite"))
  }

  if has_spent_share { Counts(unused[0], unused[1]) } else { none }
}

fn collect_all(
  edit hospital: Hospital,
  ranking: [Outlook],
  now: Int,
  until: Int,
) -> List<Collection> {
  var made = List<Collection>()
  for today in ranking {
    for cart in oldest_first(hospital, today.ward) {
      unused = spare_share(hospital, today, now, until) else break
      move(edit hospital, now, cart, :pickup, counted: unused, unused: unused)
      made.push(Collection { ward: today.ward, cart })
    }
  }

  made
}

fn expect_agreement(hospital: Hospital, uncounted: Set<WardId>, now: Int, until: Int) {
  board = dispatch.plan(hospital)
  round = plan_round(hospital, board.ranking, hour(now), hour(until))

  // A handover is refused if its cart isn't clean, or if the linen isn't there.
  var after = copy hospital
  (deliveries, short) = deliver_all(edit after, now, until)
  collections = collect_all(edit after, board.ranking, now, until)
  counts = board.ranking.map(it => it.ward).filter(ward => uncounted.has(ward))
  expect round == Round { deliveries, collections, counts, short }

  if board.advice is :deliver(next) and fails_by(board.ranking[0], until) {
    expect round.deliveries.first() == next
  }

  // Whatever the rules above say, no ward runs out at today's rates unless it's listed.
  for today in board.ranking {
    if round.short.any(it => it.ward == today.ward) { continue }
    for item in Item.all.filter(item => today.use.get(item) > 0.0) {
      line = supply.estimate(after, today.ward, item, today.use.get(item))
      expect line.runs_out() is some(at) and at >= hour(until)
    }
  }
}

// All is twice as likely as none, or as anything between.
fn often_all_of(all: Counts, edit dice: random.Rng) -> Counts {
  sheets = [0, all.sheets, all.sheets, dice.below(all.sheets + 1)]
  towels = [0, all.towels, all.towels, dice.below(all.towels + 1)]
  Counts(sheets[dice.below(4)], towels[dice.below(4)])
}

fn move_a_cart(
  edit hospital: Hospital,
  edit uncounted: Set<WardId>,
  now: Int,
  edit dice: random.Rng,
) {
  cart = 1 + dice.below(8)
  load = copy hospital.books.carts[cart].load
  (place, is_broken) = (copy hospital.books.carts[cart].place, dice.below(6) == 0)
  if place is :ward(ward) {
    unused = often_all_of(load, edit dice)
    uncounted.add(ward)
    stops: List<Place> = if is_broken { [:repair(:pickup)] } else { [:pickup, :washing, :store] }
    for to in stops {
      move(edit hospital, now, cart, to, counted: load, unused: unused)
    }
  } else if place is :repair(back_to) {
    hospital.apply(:return_from_repair(cart), hour(now))
    if back_to is :pickup {
      for to in [Place.washing, :store] { move(edit hospital, now, cart, to, counted: load) }
    }
  } else if is_broken {
    hospital.apply(:send_for_repair(cart), hour(now))
  } else {
    packed = often_all_of(load.plus(hospital.books.shelf).at_most(Counts(45, 65)), edit dice)
    move(edit hospital, now, cart, :ward(1 + dice.below(3)), counted: packed)
  }
}

test "the round agrees with really making its handovers, after every step of a run" (seed: u64) {
  var dice = random.new(seed), uncounted = Set<WardId>(), now = 0
  var hospital = stocked_hospital(0, shelf: often_all_of(Counts(330, 500), edit dice), carts: 8)
  for ward in 1..=3 {
    hospital.apply(:add_ward("Ward {ward}", often_all_of(Counts(48, 96), edit dice)), hour(0))
  }

  for _ in 0..30 {
    if dice.below(2) == 0 { now += dice.below(12) }
    if dice.below(5) == 0 {
      ward = 1 + dice.below(3)
      hospital.apply(:count_ward(ward, often_all_of(Counts(70, 90), edit dice)), hour(now))
      _ = uncounted.swap_remove(ward)
    } else {
      move_a_cart(edit hospital, edit uncounted, now, edit dice)
    }

    later = now + dice.below(12)
    expect_agreement(hospital, uncounted, later, later + 1 + dice.below(48))
  }
}
