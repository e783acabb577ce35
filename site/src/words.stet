// How the page puts things.
import ./rules/outlook { Outlook }

// As in "45m", "3h 6m" or "2d 4h". It rounds down, so a ward never seems to have longer than it
// has.
pub fn span(time: Duration) -> Text {
  (days, hours, minutes) = (time / 24h, time / 1h % 24, time / 1m % 60)
  if days > 0 {
    return if hours > 0 { "{days}d {hours}h" } else { "{days}d" }
  }

  if hours > 0 {
    return if minutes > 0 { "{hours}h {minutes}m" } else { "{hours}h" }
  }

  "{max(minutes, 0)}m"
}

pub fn whole(number: F64) -> Int { number.round().to_int() else panic("estimates are finite") }

pub fn time_left(outlook: Outlook, now: Moment) -> Text {
  shortage = outlook.shortage else return "Stocked"
  if shortage.at <= now { "Out now" } else { "{span(shortage.at - now)} left" }
}

expect [-5m, 59s, 45m, 3h, 186m, 24h, 52h + 59m].map(span)
  == ["0m", "0m", "45m", "3h", "3h 6m", "1d", "2d 4h"]
