// Undo and Redo, and the question that Undo asks before it takes back a delivery.
import extra/undo
import widgets/dialog
import widgets/toasts
import ./desk { Snapshot }
import ./rules/dispatch { Delivery }
import ./saves

// `delivery` is the one that a person entered to reach this state, if that's how it was reached.
pub data Version { state: Snapshot, delivery: Delivery? }

var versions = undo.History<Version>.new(max_steps: 50)
var last_delivery: Delivery? = none

pub live can_undo = @versions.can_undo()
pub live can_redo = @versions.can_redo()

// Notes a step that was made from `before`, and the delivery that a person entered in it, if any.
pub fn record(before: Snapshot, delivery: Delivery?) {
  @versions.record(Version { state: before, delivery: @last_delivery })
  @last_delivery = delivery
}

pub fn clear() { @versions.clear() }

pub action step_back() {
  skip if running

  saves.catch_up()
  if not @can_undo { return }
  version = current_version()
  if version.delivery is some(delivery) {
    if not await confirm_taking_back(delivery) { return }
    saves.catch_up()
    if not @can_undo or desk.shown != version.state.hospital {
      return toasts.show(
        "The hospital has changed meanwhile, so nothing was undone.",
        kind: :warning,
      )
    }
  }

  take_back(version)
}

fn confirm_taking_back(delivery: Delivery) -> Bool {
  await dialog.confirm(
    "Take back the delivery of cart {delivery.cart} to {desk.shown.name_of(:ward(delivery.ward))}?",
    detail: "This is only for a cart that never really went. It goes back in the clean store without being washed.",
    accept: "Take it back",
    is_destructive: true,
  )
}

fn take_back(take version: Version) {
  if @versions.undo(edit version) { go_to(version) }
}

pub fn step_forward() {
  saves.catch_up()
  var version = current_version()
  if @versions.redo(edit version) { go_to(version) }
}

fn current_version() -> Version { Version { state: desk.snapshot(), delivery: @last_delivery } }

fn go_to(version: Version) {
  @last_delivery = version.delivery
  saves.replace(version.state, :keep_theirs)
}
