// The browser's copies of the sample and of My hospital, which all its tabs share. The functions
// here act on the one that's on show.
import json
import storage
import ./desk { Snapshot }
import ./history
import ./real_clock
import ./rules/hospital { Change, Hospital }
import ./rules/sample

const own_key = "hospital"

pub var fresh_sample = sample_at(Clock.now().round_down(1h))

live sample_slot =
  storage.slot("sample", @fresh_sample, on.outside_change: take_outside_change(of_sample: true))

live own_slot = storage.slot(
  own_key,
  Hospital(),
  area: :unsent,
  shows_notice: false,
  on.outside_change: take_outside_change(of_sample: false),
)

pub live sample_state = @sample_slot.value
pub live own_hospital = @own_slot.value

// This is about My hospital, even while the sample is on show.
pub live has_unsaved_work = @own_slot.has_failed

// A change replaces a hospital that can't be read, in this tab even if it can't be saved.
pub live is_unreadable = not desk.is_sample and @own_slot.is_unreadable and not @has_unsaved_work

fn sample_at(moment: Moment) -> Snapshot {
  Snapshot { hospital: sample.hospital_at(moment), now: moment }
}

fn take_outside_change(of_sample: Bool) {
  real_clock.update()

  // Undoing a step from before it would erase the other tab's work.
  if of_sample == desk.is_sample { history.clear() }
}

// A tab that was frozen may not have heard of another tab's work.
pub fn catch_up() {
  if desk.is_sample { @sample_slot.read_again() } else { @own_slot.read_again() }
}

// Makes a change to the newest hospital, so another tab's work is kept. Returns it as it was.
pub fn apply(change: Change) -> Snapshot {
  real_clock.update()
  moment = real_clock.now
  if desk.is_sample {
    @sample_slot.change(it => apply_to(edit it.hospital, change, it.now))
  } else {
    @own_slot.change(it => apply_to(edit it, change, moment))
  }
}

fn apply_to(edit hospital: Hospital, change: Change, moment: Moment) -> Snapshot {
  before = Snapshot { hospital, now: moment }
  hospital.apply(change, moment)
  before
}

// A tab with unsaved work doesn't hear of another's save, even by `catch_up`, and the two can't be
// merged. With `keep_theirs`, this tab's work then stays unsaved.
pub type OnClash = keep_theirs | overwrite_theirs

// Saves a whole hospital. The sample is made up, so it's overwritten either way.
pub fn replace(next: Snapshot, on_clash: OnClash) {
  if desk.is_sample { return @sample_slot.set(next) }
  match on_clash {
    :keep_theirs => @own_slot.change(it => it = copy next.hospital)
    :overwrite_theirs => @own_slot.set(next.hospital)
  }
}

// A hospital that can't be read is given as it was saved, so that it can still be mended.
pub fn backup_text() -> Text {
  catch_up()
  if @is_unreadable and Storage.get(:unsent, own_key) is some(saved) { return saved }
  json.encode(desk.shown)
}
