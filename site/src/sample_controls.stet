// Running the sample on, and putting it back as it began.
import ./desk
import ./rules/sample
import ./saves

pub fn work_hour() {
  if not desk.is_sample { panic("the crew only works in the sample") }

  saves.catch_up()
  var next = desk.snapshot()
  next.now += 1h
  sample.work(edit next.hospital, next.now)
  desk.replace_with(next)
}

pub fn reset() {
  if not desk.is_sample { panic("only the sample can be reset") }

  desk.replace_with(saves.fresh_sample)
}
