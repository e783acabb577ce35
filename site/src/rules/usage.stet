// How much linen a ward uses, as learned from the carts that have been collected from it.
import ./books { Cart }
import ./hospital { Hospital }
import ./linen { Counts, Item, Pieces }
import ./places { WardId }
import ./steps { steps_on }

pub const day = 24h

// A week evens out busy and quiet days, and still follows a ward that changes.
const memory = day * 7

// Pieces a day. Until a whole day has been counted, the ward's guess stands in for the rest of it.
// `floored` has the items whose use was raised to the floor.
pub data Usage { sheets: F64, towels: F64, collections: Int, is_learned: Bool, floored: List<Item> }

pub fn Usage.get(self, item: Item) -> F64 {
  match item {
    :sheets => @sheets
    :towels => @towels
  }
}

// A clock can be put back, and then no time is taken to have passed.
pub fn days_between(from: Moment, to: Moment) -> F64 { in_days(max(to - from, 0s)) }

pub fn in_days(time: Duration) -> F64 { time.float_seconds() / day.float_seconds() }

// One cart's time on a ward. `spare` is what came on the carts that it left behind there, of those
// that were there for over a quarter of that time.
type Stay { from: Moment, to: Moment, load: Counts, unused: Counts, spare: Counts }

pub fn learn(hospital: Hospital, ward: WardId) -> Usage {
  // No ward is taken to use less than a quarter of its guess.
  claim every item: Item {
    result.get(item) >= F64(hospital.wards[ward].guess.get(item)) / 4.0
  }

  // Whatever was counted, a ward goes on missing an item that it's guessed to use.
  claim every item: Item {
    hospital.wards[ward].guess.get(item) == 0 or result.get(item) > 0.0
  }

  stays = stays_on(hospital, ward)
  present = hospital.books.carts.values().filter(cart => cart.place == :ward(ward))
  guess = hospital.wards[ward].guess
  (sheets, towels) = (weigh(:sheets, stays, present), weigh(:towels, stays, present))
  counted = Usage {
    sheets: sheets.daily(guess.sheets),
    towels: towels.daily(guess.towels),
    collections: last_week(stays).size,
    is_learned: sheets.needs_no_guess() and towels.needs_no_guess(),
    floored: [],
  }

  counted.with_floor(guess)
}

// A ward that was taken to use nothing would never be sent the cart that could show otherwise.
fn Usage.with_floor(take self, guess: Counts) -> Usage {
  for item in Item.all {
    floor = F64(guess.get(item)) / 4.0
    if @get(item) >= floor { continue }
    if item is :sheets { @sheets = floor } else { @towels = floor }
    @floored.push(item)
  }

  self
}

// How much of one item a ward wanted, and over how long.
type Reading { pieces: F64, days: F64 }

fn Reading.daily(self, guess: Pieces) -> F64 {
  if @days >= 1.0 { @pieces / @days } else { @pieces + F64(guess) * (1.0 - @days) }
}

// A cart that had none of an item says nothing about how much of it the ward wants.
fn reading_of(item: Item, stays: [Stay]) -> Reading {
  stocked = last_week(stays).filter(stay => stay.load.get(item) > 0)
  Reading { pieces: stocked.sum(stay => stay.demand(item)), days: days_covered(stocked) }
}

// A cart may come back full just because the ward was using another that's still there. `settled`
// leaves out the carts that spent most of their stay like that, and `uncounted` is the most that
// the ward can have taken from the others.
type Evidence { all: Reading, settled: Reading, uncounted: Pieces }

fn weigh(item: Item, stays: [Stay], present: [Cart]) -> Evidence {
  others = present.filter(
    cart => cart.load.get(item) > 0 and stays.any(stay => stay.was_mostly_beside(cart))
  )
  settled = stays.filter(stay => not others.any(cart => stay.was_mostly_beside(cart)))
  Evidence {
    all: reading_of(item, stays),
    settled: reading_of(item, settled),
    uncounted: others.sum(cart => cart.load.get(item)),
  }
}

// The settled use stands, as far as all the counts allow.
fn Evidence.daily(self, guess: Pieces) -> F64 {
  most = Reading { ..@all, pieces: @all.pieces + F64(@uncounted) }
  @settled.daily(guess).clamp(@all.daily(guess), most.daily(guess))
}

fn Evidence.needs_no_guess(self) -> Bool { @all.days >= 1.0 and @settled.days >= 1.0 }

fn stays_on(hospital: Hospital, ward: WardId) -> List<Stay> {
  var stays = List<Stay>()
  for (at, step) in steps_on(hospital, ward) {
    :collected(cart, unused, staying) = step else continue
    var spare = Counts {}
    for other in staying {
      together = at - max(cart.since, other.since)
      if together * 4 > at - cart.since { spare = spare.plus(other.load) }
    }

    stays.push(Stay { from: cart.since, to: at, load: cart.load, unused, spare })
  }

  stays
}

// The stays that ended in the week up to the latest of them. Their time counts from the last
// collection before that week, since until then the ward was using carts that are left out.
fn last_week(stays: [Stay]) -> List<Stay> {
  latest = stays.last()?.to else return []
  start = stays.last_where(stay => latest - stay.to >= memory)?.to else Moment.epoch()

  // A stay that seems to end after the latest one was timed by a clock that ran ahead.
  stays
    .filter(stay => 0s <= latest - stay.to < memory)
    .map(stay => Stay { ..stay, from: max(stay.from, start) })
}

fn Stay.was_mostly_beside(self, cart: Cart) -> Bool { @to - cart.since > cart.since - @from }

// Missing linen counts too, since it has to be replaced. If none of an item is left, the ward may
// have wanted more, so a tenth is added. Otherwise a ward that's kept short would seem to need just
// what it gets, and would stay short. One that had some to spare didn't go short, and the tenth
// would bring it ever more carts.
fn Stay.demand(self, item: Item) -> F64 {
  taken = F64(@load.beyond(@unused).get(item))
  if @unused.get(item) == 0 and @spare.get(item) == 0 { taken + taken / 10.0 } else { taken }
}

// Time when several carts were on the ward only counts once.
fn days_covered(stays: [Stay]) -> F64 {
  var covered = 0s, reached = Moment.epoch()
  for stay in stays.sorted_by(stay => stay.from) {
    covered += max(stay.to - max(stay.from, reached), 0s)
    reached = max(reached, stay.to)
  }

  in_days(covered)
}
