// The distributor's desk: the hospital that's on show, its clock, and the way to change it.
import json { Json }
import storage
import ./rules/dispatch
import ./rules/hospital { Change, Hospital }
import ./rules/sample

// The sample has a clock of its own, so its wards don't all run out between two visits.
data Snapshot is Json { hospital: Hospital, now: Moment }

var fresh_sample = sample_at(Clock.now().round_down(1h))
var clock = Clock.now()

live sample_slot = storage.slot("sample", @fresh_sample)

live own_slot =
  storage.slot("hospital", Hospital(), area: :unsent, on.outside_change: @clock = Clock.now())

live opens_sample = storage.slot("opens-sample", true)

// This doesn't follow other tabs, or a count that was meant for the sample could reach real books.
pub var is_sample = @opens_sample.value

pub live shown = if @is_sample { @sample_slot.value.hospital } else { @own_slot.value }
pub live now = if @is_sample { @sample_slot.value.now } else { @clock }
pub live plan = dispatch.plan(@shown)
pub live is_unreadable = not @is_sample and @own_slot.is_unreadable

task keep_time {
  loop {
    await sleep(10s)
    @clock = Clock.now()
  }
}

fn sample_at(moment: Moment) -> Snapshot {
  Snapshot { hospital: sample.hospital_at(moment), now: moment }
}

pub fn show_sample(wants_sample: Bool) {
  @is_sample = wants_sample
  @opens_sample.set(wants_sample)
}

// Fails with a Refusal if the rules don't allow the change.
pub fn apply(change: Change) {
  moment = Clock.now()
  @clock = moment
  if @is_sample {
    @sample_slot.change(it => it.hospital.apply(change, it.now))
  } else {
    @own_slot.change(it => it.apply(change, moment))
  }
}
