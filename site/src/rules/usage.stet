// How much linen a ward uses, as learned from the carts that have been collected from it.
import ./books { Cart, CartNumber }
import ./days { day, in_days }
import ./hospital { Hospital }
import ./linen { Counts, Item, Pieces }
import ./places { WardId }
import ./steps { Step, Visitor, steps_on }

// A week evens out busy and quiet days, and still follows a ward that changes.
const memory = day * 7

// Pieces a day. Until a whole day has been counted, the ward's guess stands in for the rest of it.
// `floored` has the items whose use was raised to the floor.
pub data Usage { sheets: F64, towels: F64, collections: Int, is_learned: Bool, floored: List<Item> }

pub fn Usage.get(self, item: Item) -> F64 {
  match item {
    :sheets => @sheets
    :towels => @towels
  }
}

type Span { from: Moment, to: Moment }

// One cart's time on a ward, as it bears on one item. In the `gaps`, the ward was known to have
// none.
type Stay {
  from: Moment,
  to: Moment,
  load: Pieces,
  unused: Pieces,
  had_spare: Bool,
  gaps: List<Span>,
}

pub fn learn(hospital: Hospital, ward: WardId) -> Usage {
  // No ward is taken to use less than a quarter of its guess.
  claim every item: Item {
    result.get(item) >= F64(hospital.wards[ward].guess.get(item)) / 4.0
  }

  // Whatever was counted, a ward goes on missing an item that it's guessed to use.
  claim every item: Item {
    hospital.wards[ward].guess.get(item) == 0 or result.get(item) > 0.0
  }

  history = steps_on(hospital, ward)
  (of_sheets, of_towels) = (stays_in(history, :sheets), stays_in(history, :towels))
  present = hospital.books.carts.values().filter(cart => cart.place == :ward(ward))
  guess = hospital.wards[ward].guess
  (sheets, towels) = (weigh(:sheets, of_sheets, present), weigh(:towels, of_towels, present))
  counted = Usage {
    sheets: sheets.daily(guess.sheets),
    towels: towels.daily(guess.towels),
    collections: last_week(of_sheets).size,
    is_learned: sheets.needs_no_guess() and towels.needs_no_guess(),
    floored: [],
  }

  proof quarter_is_positive(guess.sheets)
  proof quarter_is_positive(guess.towels)
  counted.with_floor(guess)
}

proof fn quarter_is_positive(guess: Pieces) { claim guess == 0 or F64(guess) / 4.0 > 0.0 }

// A ward that was taken to use nothing would never be sent the cart that could show otherwise.
fn Usage.with_floor(take self, guess: Counts) -> Usage {
  for item in Item.all {
    floor = F64(guess.get(item)) / 4.0
    if @get(item) >= floor { continue }
    if item is :sheets { @sheets = floor } else { @towels = floor }
    @floored.push(item)
  }

  self
}

// How much of one item a ward wanted, and over how long.
type Reading { pieces: F64, days: F64 }

fn Reading.daily(self, guess: Pieces) -> F64 {
  if @days >= 1.0 { @pieces / @days } else { @pieces + F64(guess) * (1.0 - @days) }
}

// A cart that had none of an item says nothing about how much of it the ward wants.
fn reading_of(stays: [Stay]) -> Reading {
  stocked = last_week(stays).filter(stay => stay.load > 0)
  Reading { pieces: stocked.sum(stay => stay.demand()), days: days_covered(stocked) }
}

// A cart may come back full just because the ward was using another that's still there. `settled`
// leaves out the carts that spent most of their stay like that, and `uncounted` is the most that
// the ward can have taken from the others.
type Evidence { all: Reading, settled: Reading, uncounted: Pieces }

fn weigh(item: Item, stays: [Stay], present: [Cart]) -> Evidence {
  others = present.filter(
    cart => cart.load.get(item) > 0 and stays.any(stay => stay.was_mostly_beside(cart))
  )
  settled = stays.filter(stay => not others.any(cart => stay.was_mostly_beside(cart)))
  Evidence {
    all: reading_of(stays),
    settled: reading_of(settled),
    uncounted: others.sum(cart => cart.load.get(item)),
  }
}

// The settled use stands, as far as all the counts allow.
fn Evidence.daily(self, guess: Pieces) -> F64 {
  most = Reading { ..@all, pieces: @all.pieces + F64(@uncounted) }
  @settled.daily(guess).clamp(@all.daily(guess), most.daily(guess))
}

fn Evidence.needs_no_guess(self) -> Bool { @all.days >= 1.0 and @settled.days >= 1.0 }

// A gap runs from a count of none until a delivery or a count has some. It only takes time from the
// carts that were there for it, so a wrong date can't spoil later ones.
fn stays_in(history: [(Moment, Step)], item: Item) -> List<Stay> {
  var stays = List<Stay>(), gaps_by_cart = Map<CartNumber, List<Span>>()
  var empty_since: Moment? = none
  for (at, step) in history {
    has_some = step is :delivered(_, pieces) | :counted(pieces, _) and pieces.get(item) > 0
    if has_some and empty_since.take() is some(from) {
      for cart in gaps_by_cart.keys() { gaps_by_cart[cart].push(Span { from, to: at }) }
    }

    match step {
      :delivered(cart, _) => gaps_by_cart[cart] = []
      :counted(_, _) => if not has_some { empty_since = min(empty_since else at, at) }
      :collected(leaving, unused, staying) => {
        var gaps = gaps_by_cart.swap_remove(leaving.cart) else []
        if empty_since is some(from) { gaps.push(Span { from, to: at }) }
        stays.push(Stay {
          from: leaving.since,
          to: at,
          load: leaving.load.get(item),
          unused: unused.get(item),
          had_spare: staying.any(other => is_spare(other, item, leaving.since, at)),
          gaps,
        })
      }
    }
  }

  stays
}

// Whether a cart brought some of the item, and was there for over a quarter of another's stay.
fn is_spare(cart: Visitor, item: Item, from: Moment, to: Moment) -> Bool {
  cart.load.get(item) > 0 and (to - max(from, cart.since)) * 4 > to - from
}

// The stays that ended in the week up to the latest of them. Their time counts from the last
// collection before that week, since until then the ward was using carts that are left out.
fn last_week(stays: [Stay]) -> List<Stay> {
  latest = stays.last()?.to else return []
  start = stays.last_where(stay => latest - stay.to >= memory)?.to else Moment.epoch()

  // A stay that seems to end after the latest one was timed by a clock that ran ahead.
  stays
    .filter(stay => 0s <= latest - stay.to < memory)
    .map(stay => Stay { ..stay, from: max(stay.from, start) })
}

fn Stay.was_mostly_beside(self, cart: Cart) -> Bool { @to - cart.since > cart.since - @from }

// Missing linen counts too, since it has to be replaced. If none of an item is left, the ward may
// have wanted more, so a tenth is added. Otherwise a ward that's kept short would seem to need just
// what it gets, and would stay short. One that had some to spare didn't go short, and the tenth
// would bring it ever more carts.
fn Stay.demand(self) -> F64 {
  taken = F64(max(0, @load - @unused))
  if @unused == 0 and not @had_spare { taken + taken / 10.0 } else { taken }
}

// The parts of the stay that lie between its gaps. One that ends before it starts has no time.
fn Stay.stocked_spans(self) -> List<Span> {
  var spans = List<Span>(), from = @from
  for gap in @gaps {
    spans.push(Span { from, to: min(gap.from, @to) })
    from = max(from, gap.to)
  }

  spans + [Span { from, to: @to }]
}

// Time when several carts were on the ward only counts once.
fn days_covered(stays: [Stay]) -> F64 {
  var covered = 0s, reached = Moment.epoch()
  for span in stays.flat_map(stay => stay.stocked_spans()).sorted_by(span => span.from) {
    covered += max(span.to - max(span.from, reached), 0s)
    reached = max(reached, span.to)
  }

  in_days(covered)
}
