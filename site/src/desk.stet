// The distributor's desk: the hospital that's on show, and all that's worked out from it.
import json { Json }
import storage
import ./rules/dispatch
import ./rules/hospital { Hospital }
import ./rules/sample

// The sample has a clock of its own, so its wards don't all run out between two visits.
data Sample is Json { hospital: Hospital, now: Moment }

var fresh_sample = sample_at(Clock.now().round_down(1h))
live sample_slot = storage.slot("sample", @fresh_sample)

pub live shown = @sample_slot.value.hospital
pub live now = @sample_slot.value.now
pub live plan = dispatch.plan(@shown)

fn sample_at(moment: Moment) -> Sample {
  Sample { hospital: sample.hospital_at(moment), now: moment }
}
