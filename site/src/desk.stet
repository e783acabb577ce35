// The distributor's desk: the hospital that's on show, its clock, and the way to change it.
import json { Json }
import storage
import extra/undo
import widgets/dialog
import widgets/toasts
import ./rules/dispatch { Delivery }
import ./rules/hospital { Change, Hospital }
import ./rules/sample

// The sample has a clock of its own, so its wards don't all run out between two visits.
data Snapshot is Json { hospital: Hospital, now: Moment }

// `delivery` is the one that a person entered to reach this state, if that's how it was reached.
pub data Version { state: Snapshot, delivery: Delivery? }

const own_key = "hospital"

var fresh_sample = sample_at(Clock.now().round_down(1h))
var clock = Clock.now()
var history = undo.History<Version>.new(max_steps: 50)
var last_delivery: Delivery? = none

live sample_slot =
  storage.slot("sample", @fresh_sample, on.outside_change: take_outside_change(of_sample: true))

live own_slot = storage.slot(
  own_key,
  Hospital(),
  area: :unsent,
  shows_notice: false,
  on.outside_change: take_outside_change(of_sample: false),
)

live opens_sample = storage.slot("opens-sample", true)

// This doesn't follow other tabs, or a count that was meant for the sample could reach real books.
pub var is_sample = @opens_sample.value

pub live shown = if @is_sample { @sample_slot.value.hospital } else { @own_slot.value }
pub live now = if @is_sample { @sample_slot.value.now } else { @clock }
pub live can_undo = @history.can_undo()
pub live can_redo = @history.can_redo()

// This is about My hospital, even while the sample is on show.
pub live has_unsaved_work = @own_slot.has_failed

// A change replaces a hospital that can't be read, in this tab even if it can't be saved.
pub live is_unreadable = not @is_sample and @own_slot.is_unreadable and not @has_unsaved_work

task keep_time {
  loop {
    await sleep(10s)
    @clock = Clock.now()
  }
}

fn sample_at(moment: Moment) -> Snapshot {
  Snapshot { hospital: sample.hospital_at(moment), now: moment }
}

fn take_outside_change(of_sample: Bool) {
  @clock = Clock.now()

  // Undoing a step from before it would erase the other tab's work.
  if of_sample == @is_sample { @history.clear() }
}

pub fn show_sample(wants_sample: Bool) {
  if wants_sample != @is_sample { @history.clear() }
  @is_sample = wants_sample
  @opens_sample.set(wants_sample)
}

// Fails with a Refusal if the rules don't allow the change.
pub fn apply(change: Change) {
  moment = Clock.now()
  @clock = moment
  before = if @is_sample {
    @sample_slot.change(it => apply_to(edit it.hospital, change, it.now))
  } else {
    @own_slot.change(it => apply_to(edit it, change, moment))
  }

  record(before, delivery_in(change))
}

fn delivery_in(change: Change) -> Delivery? {
  :hand_over(handover) = change else return none
  :ward(ward) = handover.to else return none
  Delivery { ward, cart: handover.cart, load: handover.count.pieces }
}

fn record(before: Snapshot, delivery: Delivery?) {
  @history.record(Version { state: before, delivery: @last_delivery })
  @last_delivery = delivery
}

// Returns the hospital as it was.
fn apply_to(edit hospital: Hospital, change: Change, moment: Moment) -> Snapshot {
  before = Snapshot { hospital, now: moment }
  hospital.apply(change, moment)
  before
}

fn snapshot() -> Snapshot { Snapshot { hospital: @shown, now: @now } }

pub fn work_sample_hour() {
  if not @is_sample { panic("the crew only works in the sample") }

  catch_up()
  var next = snapshot()
  next.now += 1h
  sample.work(edit next.hospital, next.now)
  replace_with(next)
}

pub fn reset_sample() {
  if not @is_sample { panic("only the sample can be reset") }

  replace_with(@fresh_sample)
}

// A hospital that can't be read is given as it was saved, so that it can still be mended.
pub fn backup_text() -> Text {
  catch_up()
  if @is_unreadable and Storage.get(:unsent, own_key) is some(saved) { return saved }
  json.encode(@shown)
}

pub fn restore(hospital: Hospital) { replace_with(Snapshot { hospital, now: @now }) }

fn replace_with(next: Snapshot) {
  catch_up()
  record(snapshot(), none)
  if @is_sample { @sample_slot.set(next) } else { @own_slot.set(next.hospital) }
}

// A tab that was frozen may not have heard of another tab's work.
pub fn catch_up() {
  if @is_sample { @sample_slot.read_again() } else { @own_slot.read_again() }
}

pub action step_back() {
  skip if running

  catch_up()
  if not @can_undo { return }
  version = current_version()
  if version.delivery is some(delivery) {
    if not await confirm_taking_back(delivery) { return }
    catch_up()
    if not @can_undo or @shown != version.state.hospital {
      return toasts.show(
        "The hospital has changed meanwhile, so nothing was undone.",
        kind: :warning,
      )
    }
  }

  take_back(version)
}

fn confirm_taking_back(delivery: Delivery) -> Bool {
  await dialog.confirm(
    "Take back the delivery of cart {delivery.cart} to {@shown.name_of(:ward(delivery.ward))}?",
    detail: "This is only for a cart that never really went. It goes back in the clean store without being washed.",
    accept: "Take it back",
    is_destructive: true,
  )
}

fn take_back(take version: Version) {
  if @history.undo(edit version) { go_to(version) }
}

pub fn step_forward() {
  catch_up()
  var version = current_version()
  if @history.redo(edit version) { go_to(version) }
}

fn current_version() -> Version { Version { state: snapshot(), delivery: @last_delivery } }

fn go_to(version: Version) {
  @last_delivery = version.delivery
  if @is_sample { return @sample_slot.set(version.state) }

  // A tab with unsaved work doesn't hear of another's save, which `set` would erase.
  @own_slot.change(it => it = copy version.state.hospital)
}
