// Time in days, which is what a ward's use is measured by.

pub const day = 24h

pub fn in_days(time: Duration) -> F64 { time.float_seconds() / day.float_seconds() }

// A clock can be put back, and then no time is taken to have passed.
pub fn days_between(from: Moment, to: Moment) -> F64 { in_days(max(to - from, 0s)) }
