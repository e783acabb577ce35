// The distributor's desk: the hospital that's on show, its time, and the steps that change it.
import json { Json }
import storage
import ./history
import ./real_clock
import ./rules/dispatch { Delivery }
import ./rules/hospital { Change, Hospital }
import ./saves { OnClash }

// The sample has a clock of its own, so its wards don't all run out between two visits.
pub data Snapshot is Json { hospital: Hospital, now: Moment }

live opens_sample = storage.slot("opens-sample", true)

// This doesn't follow other tabs, or a count that was meant for the sample could reach real books.
pub var is_sample = @opens_sample.value

pub live shown = if @is_sample { saves.sample_state.hospital } else { saves.own_hospital }
pub live now = if @is_sample { saves.sample_state.now } else { real_clock.now }

pub fn snapshot() -> Snapshot { Snapshot { hospital: @shown, now: @now } }

pub fn show_sample(wants_sample: Bool) {
  if wants_sample != @is_sample { history.clear() }
  @is_sample = wants_sample
  @opens_sample.set(wants_sample)
}

// Fails with a Refusal if the rules don't allow the change.
pub fn apply(change: Change) {
  before = saves.apply(change)
  history.record(before, delivery_in(change))
}

fn delivery_in(change: Change) -> Delivery? {
  :hand_over(handover) = change else return none
  :ward(ward) = handover.to else return none
  Delivery { ward, cart: handover.cart, load: handover.count.pieces }
}

// This is Erase, and Restore. The person has just said yes to losing the whole hospital, so these
// alone may overwrite what another tab has saved.
pub fn replace_hospital(hospital: Hospital) {
  replace_with(Snapshot { hospital, now: @now }, on_clash: :overwrite_theirs)
}

// Makes a step, which can be undone, that doesn't go through the rules.
pub fn replace_with(next: Snapshot, on_clash: OnClash = :keep_theirs) {
  saves.catch_up()
  history.record(snapshot(), none)
  saves.replace(next, on_clash)
}
