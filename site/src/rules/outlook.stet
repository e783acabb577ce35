// What lies ahead for one ward.
import ./hospital { Hospital }
import ./linen { Counts, Item }
import ./places { WardId }
import ./supply { Supply }
import ./usage { Usage }

pub data Shortage { at: Moment, item: Item }

// `shortage` is the first item to run out, or none if the ward isn't expected to run out.
pub data Outlook {
  key ward: WardId,
  name: Text,
  use: Usage,
  sheets: Supply,
  towels: Supply,
  shortage: Shortage?,
}

spec fn uses_nothing(use: Usage) -> Bool { use.sheets == 0.0 and use.towels == 0.0 }

pub fn forecast(hospital: Hospital, ward: WardId) -> Outlook {
  claim result.ward == ward and result.name == hospital.wards.get(ward)?.name

  // Each item's line is drawn from this ward's counts and use of that item.
  claim identical(result.use, usage.learn(hospital, ward))
  claim every item: Item {
    identical(result.supply(item), supply.estimate(hospital, ward, item, result.use.get(item)))
  }

  // A ward never seems to last longer than an item that it uses.
  claim every item: Item {
    if result.use.get(item) > 0.0 and result.supply(item).runs_out() is some(at) {
      result.shortage is some(first) and first.at <= at
    }
  }

  // No shortage is made up, and a ward that uses one item doesn't miss the other.
  claim if result.shortage is some(first) {
    result.supply(first.item).runs_out() == first.at
      and (result.use.get(first.item) > 0.0 or uses_nothing(result.use))
  }

  // A ward that uses nothing is out once both items have gone, and no sooner.
  claim if uses_nothing(result.use) {
    if result.sheets.runs_out() is some(one) and result.towels.runs_out() is some(other) {
      result.shortage?.at == max(one, other)
    } else {
      result.shortage is none
    }
  }

  use = usage.learn(hospital, ward)
  sheets = supply.estimate(hospital, ward, :sheets, use.sheets)
  towels = supply.estimate(hospital, ward, :towels, use.towels)
  shortage = first_shortage(sheets, towels)
  Outlook { ward, name: hospital.name_of(:ward(ward)), use, sheets, towels, shortage }
}

// A ward doesn't miss an item that it never uses. But one with no linen at all is out even so, or
// it would never get another cart to show that it needs some.
fn first_shortage(sheets: Supply, towels: Supply) -> Shortage? {
  is_idle = sheets.per_day == 0.0 and towels.per_day == 0.0
  var shortages = List<Shortage>()
  for item in Item.all {
    stock = if item is :sheets { sheets } else { towels }
    at = stock.runs_out() else continue
    if stock.per_day > 0.0 or is_idle { shortages.push(Shortage { at, item }) }
  }

  if not is_idle { return shortages.min_by(shortage => shortage.at) }
  if shortages.size < Item.all.size { return none }
  shortages.max_by(shortage => shortage.at)
}

pub fn Outlook.supply(self, item: Item) -> read Supply {
  match item {
    :sheets => @sheets
    :towels => @towels
  }
}

pub fn Outlook.lasts(self, until: Moment) -> Bool {
  not (@shortage is some(first) and first.at < until)
}

// What would lie ahead if `load` were delivered now, and the ward's use stayed as it is.
pub fn Outlook.after_delivery(self, now: Moment, load: Counts) -> Outlook {
  @with_supplies(@sheets.after_delivery(now, load.sheets), @towels.after_delivery(now, load.towels))
}

// The same, if carts were collected with their shares. Those that stay came with `staying`.
pub fn Outlook.after_collection(self, now: Moment, staying: Counts) -> Outlook {
  sheets = @sheets.after_collection(now, staying.sheets)
  @with_supplies(sheets, @towels.after_collection(now, staying.towels))
}

fn Outlook.with_supplies(self, take sheets: Supply, take towels: Supply) -> Outlook {
  shortage = first_shortage(sheets, towels)
  Outlook { ward: @ward, name: @name, use: @use, sheets, towels, shortage }
}

pub type Urgency = out | urgent | soon | stocked

pub fn Outlook.urgency(self, now: Moment) -> Urgency {
  shortage = @shortage else return :stocked
  left = shortage.at - now
  if left <= 0s {
    :out
  } else if left < 4h {
    :urgent
  } else if left < 12h {
    :soon
  } else {
    :stocked
  }
}
