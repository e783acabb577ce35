// The distributor's desk: the hospital that's on show, its clock, and the way to change it.
import json { Json }
import storage
import extra/undo
import widgets/dialog
import widgets/toasts
import ./real_clock
import ./rules/dispatch { Delivery }
import ./rules/hospital { Change, Hospital }
import ./rules/sample
import ./saves { OnClash }

// The sample has a clock of its own, so its wards don't all run out between two visits.
pub data Snapshot is Json { hospital: Hospital, now: Moment }

// `delivery` is the one that a person entered to reach this state, if that's how it was reached.
pub data Version { state: Snapshot, delivery: Delivery? }

var history = undo.History<Version>.new(max_steps: 50)
var last_delivery: Delivery? = none

live opens_sample = storage.slot("opens-sample", true)

// This doesn't follow other tabs, or a count that was meant for the sample could reach real books.
pub var is_sample = @opens_sample.value

pub live shown = if @is_sample { saves.sample_state.hospital } else { saves.own_hospital }
pub live now = if @is_sample { saves.sample_state.now } else { real_clock.now }
pub live can_undo = @history.can_undo()
pub live can_redo = @history.can_redo()

pub fn clear_history() { @history.clear() }

pub fn show_sample(wants_sample: Bool) {
  if wants_sample != @is_sample { @history.clear() }
  @is_sample = wants_sample
  @opens_sample.set(wants_sample)
}

// Fails with a Refusal if the rules don't allow the change.
pub fn apply(change: Change) {
  before = saves.apply(change)
  record(before, delivery_in(change))
}

fn delivery_in(change: Change) -> Delivery? {
  :hand_over(handover) = change else return none
  :ward(ward) = handover.to else return none
  Delivery { ward, cart: handover.cart, load: handover.count.pieces }
}

fn record(before: Snapshot, delivery: Delivery?) {
  @history.record(Version { state: before, delivery: @last_delivery })
  @last_delivery = delivery
}

fn snapshot() -> Snapshot { Snapshot { hospital: @shown, now: @now } }

pub fn work_sample_hour() {
  if not @is_sample { panic("the crew only works in the sample") }

  saves.catch_up()
  var next = snapshot()
  next.now += 1h
  sample.work(edit next.hospital, next.now)
  replace_with(next)
}

pub fn reset_sample() {
  if not @is_sample { panic("only the sample can be reset") }

  replace_with(saves.fresh_sample)
}

// This is Erase, and Restore. The person has just said yes to losing the whole hospital, so these
// alone may overwrite what another tab has saved.
pub fn replace_hospital(hospital: Hospital) {
  replace_with(Snapshot { hospital, now: @now }, on_clash: :overwrite_theirs)
}

// Makes a step, which can be undone, that doesn't go through the rules.
fn replace_with(next: Snapshot, on_clash: OnClash = :keep_theirs) {
  saves.catch_up()
  record(snapshot(), none)
  saves.replace(next, on_clash)
}

pub action step_back() {
  skip if running

  saves.catch_up()
  if not @can_undo { return }
  version = current_version()
  if version.delivery is some(delivery) {
    if not await confirm_taking_back(delivery) { return }
    saves.catch_up()
    if not @can_undo or @shown != version.state.hospital {
      return toasts.show(
        "The hospital has changed meanwhile, so nothing was undone.",
        kind: :warning,
      )
    }
  }

  take_back(version)
}

fn confirm_taking_back(delivery: Delivery) -> Bool {
  await dialog.confirm(
    "Take back the delivery of cart {delivery.cart} to {@shown.name_of(:ward(delivery.ward))}?",
    detail: "This is only for a cart that never really went. It goes back in the clean store without being washed.",
    accept: "Take it back",
    is_destructive: true,
  )
}

fn take_back(take version: Version) {
  if @history.undo(edit version) { go_to(version) }
}

pub fn step_forward() {
  saves.catch_up()
  var version = current_version()
  if @history.redo(edit version) { go_to(version) }
}

fn current_version() -> Version { Version { state: snapshot(), delivery: @last_delivery } }

fn go_to(version: Version) {
  @last_delivery = version.delivery
  saves.replace(version.state, :keep_theirs)
}
