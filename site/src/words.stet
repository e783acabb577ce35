// How the page puts things.
import locale
import ./rules/outlook { Outlook }
import ./rules/places { Reentry }
import ./rules/refusal { Refusal }
import ./rules/timetable { max_margin, max_times }
import ./rules/usage { Usage }

// As in "45m", "3h 6m" or "2d 4h". It rounds down, so a ward never seems to have longer than it
// has.
pub fn span(time: Duration) -> Text {
  (days, hours, minutes) = (time / 24h, time / 1h % 24, time / 1m % 60)
  if days > 0 {
    return if hours > 0 { "{days}d {hours}h" } else { "{days}d" }
  }

  if hours > 0 {
    return if minutes > 0 { "{hours}h {minutes}m" } else { "{hours}h" }
  }

  "{max(minutes, 0)}m"
}

// As in "Tue 7:00 AM".
pub fn day_and_time(at: Moment) -> Text {
  "{locale.moment_date(at, :short_weekday)} {locale.moment_time(at)}"
}

pub fn whole(number: F64) -> Int { number.round().to_int() else panic("estimates are finite") }

pub fn time_left(outlook: Outlook, now: Moment) -> Text {
  shortage = outlook.shortage else return "Stocked"
  if shortage.at <= now { "Out now" } else { "{span(shortage.at - now)} left" }
}

pub fn shortage(outlook: Outlook, now: Moment) -> Text {
  first = outlook.shortage else return "Not expected to run out"
  if first.at <= now { return "Out of {first.item.name} now" }
  "{first.item.label} run out in {span(first.at - now)}"
}

pub fn basis(use: Usage) -> Text {
  floor = "set by the floor, a quarter of its guess"
  match use.floored {
    [] => counted_basis(use)
    [item] => "{counted_basis(use)}, with {item.name} {floor}"
    else => floor
  }
}

fn counted_basis(use: Usage) -> Text {
  if use.is_learned {
    return "learned from {use.collections.with_noun("collection", "collections")}"
  }

  if use.collections == 0 { "still a guess" } else { "partly a guess" }
}

pub table on_return(back_to: Reentry) -> Str {
  :store   => "is back in the clean store"
  :pickup  => "goes to soiled pickup, since it hasn’t been washed"
  :washing => "goes back to washing"
}

pub fn explain(refusal: Refusal) -> Text {
  match refusal {
    :out_of_turn(:store, _) => "A clean cart goes to a ward next."
    :out_of_turn(:ward(_), _) => "A cart from a ward counts as soiled, so it goes to soiled pickup."
    :out_of_turn(:pickup, _) => "A soiled cart has to go through washing first."
    :out_of_turn(:washing, _) => "A washed cart is counted back into the clean store first."
    :out_of_turn(:repair(_), _) | :in_repair => "That cart is in repair."
    :not_in_repair => "That cart is no longer in repair."
    :count_needed => "That cart is on a ward, so it has to be counted first."
    :no_such_cart => "That cart has been retired."
    :not_in_store => "That cart isn’t in the clean store."
    :not_enough_linen(short_by) => "The shelf is short by {short_by.in_words()}."
    :unknown_linen(extra) =>
      "That’s {extra.in_words()} more than the books can explain. Count again, or tick the box."
    :more_unused_than_counted => "More can’t be unused than is on the cart."
    :count_too_large => "A count has to be under a million."
    :no_such_ward => "That ward has been removed."
    :ward_has_carts => "Collect this ward’s carts before you remove it."
    :blank_name => "Give the ward a name."
    :name_taken => "Another ward has that name."
    :empty_full_load => "A full cart has at least one sheet and one towel."
    :round_time_taken => "There’s already a round at that time."
    :too_many_round_times => "There can’t be more than {max_times} rounds a day."
    :no_such_round_time => "That round time has already been removed."
    :margin_out_of_range => "The margin is a whole number of hours, from 0 to {max_margin}."
  }
}

expect [-5m, 59s, 45m, 3h, 186m, 24h, 52h + 59m].map(span)
  == ["0m", "0m", "45m", "3h", "3h 6m", "1d", "2d 4h"]
