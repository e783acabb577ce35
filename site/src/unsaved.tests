// What the page says when the browser won't save My hospital.
import json
import random
import test_tabs { BrowserTab, css, role, wait }
import ./rules/hospital { Hospital }
import ./rules/linen { Counts }
import ./rules/scenes { monday_at_15, stocked_hospital, unserved_alder }
import ./screens { Screen }
import ./visits {
  busy_hospital, card, download_backup, erase_hospital, open_hospital, open_hospital_at,
  restore_backup, saved_text, store_hospital, store_text,
}

with test_tabs

fn open_alder() -> BrowserTab { open_hospital_at(unserved_alder(), monday_at_15) }

fn deliver(tab: BrowserTab, cart: Int) {
  for step in [role(:tab, "Board"), "Send cart {cart}", role(:button, "Deliver")] {
    tab.click(step)
  }
}

// Toasts go by themselves.
fn dismiss_all(tab: BrowserTab) {
  wait(10s)
  if tab.count(role(:button, "Dismiss")) > 0 { tab.click("Dismiss") }
}

fn is_warning(tab: BrowserTab) -> Bool {
  tab.texts(role(:alert))
    .any(text => text.contains("couldn’t be saved") and text.contains("Backups"))
}

fn expect_warning_everywhere(tab: BrowserTab) {
  for screen in Screen.all {
    tab.click(role(:tab, screen.label))
    expect is_warning(tab)
  }
}

test "the warning of unsaved work stays on every screen, until that work is saved" {
  set_time_limit(120s)
  tab = open_alder()
  tab.set_storage_full(true)
  deliver(tab, 1)
  expect is_warning(tab)
  dismiss_all(tab)
  wait(1m)
  expect_warning_everywhere(tab)
  deliver(tab, 2)
  expect_warning_everywhere(tab)

  expect json.decode<Hospital>(download_backup(tab)).carts_at(:ward(1)) == [1, 2]
  tab.set_storage_full(false)
  expect is_warning(tab)

  deliver(tab, 3)
  expect not is_warning(tab)
  tab.reload()
  for cart in 1..=3 {
    expect tab.name_of(card(cart)) == "Cart {cart}, Alder, 40 sheets and 60 towels"
  }
}

test "handovers that couldn't be saved are kept, and are saved once there's room" {
  tab = open_hospital(busy_hospital())
  for (cart, verb, is_full) in [(4, "Deliver", true), (3, "Wash", true), (3, "Put away", false)] {
    tab.set_storage_full(is_full)
    tab.press_in(card(cart), "enter")
    tab.click(verb)
  }

  tab.reload()
  expect tab.name_of(card(4)).contains("Birch") and tab.name_of(card(3)).contains("Clean store")
}

test "Undo and Redo save too, so either ends the warning once there's room" {
  tab = open_alder()
  tab.set_storage_full(true)
  deliver(tab, 1)
  tab.set_storage_full(false)
  expect is_warning(tab)
  for step in ["Undo", "Take it back"] { tab.click(step) }
  expect not is_warning(tab)
  tab.click("Redo")
  tab.reload()
  expect tab.name_of(card(1)) == "Cart 1, Alder, 40 sheets and 60 towels"
}

test "a sample that can't be saved only gets a notice, which can be dismissed" {
  tab = open_alder()
  tab.click("Sample")
  tab.set_storage_full(true)
  tab.click("Next hour")
  expect tab.has_text(role(:alert), "couldn't be saved") and not is_warning(tab)
  tab.click("Dismiss")
  expect tab.count(role(:alert)) == 0
  tab.click("My hospital")
  expect not is_warning(tab)
}

test "the sample has My hospital's warning too, which leads to My hospital's backup" {
  tab = open_alder()
  tab.set_storage_full(true)
  deliver(tab, 1)
  tab.click("Sample")
  dismiss_all(tab)
  expect is_warning(tab)
  for step in ["Open Backups", "Download"] { tab.click(step) }
  saved = json.decode<Hospital>(tab.downloads()[0].text())
  expect saved.open_wards() == [1] and saved.carts_at(:ward(1)) == [1]
}

test "a backup has the unsaved work, though what was saved before it can't be read" {
  tab = open_alder()
  store_text(tab, "damaged")
  tab.reload()
  tab.set_storage_full(true)
  perform(tab, :change, 5)
  expect is_warning(tab)
  expect json.decode<Hospital>(download_backup(tab)).timetable.margin_hours == 5
}

test "on a phone, the warning is in sight from far down a screen" {
  set_time_limit(120s)
  tab = open_alder()
  tab.resize(390, 600)
  tab.set_storage_full(true)
  for step in ["Stock", "Retire cart 6"] { tab.click(step) }
  expect tab.bounding_box(css("h1")).y < 0.0
  box = tab.bounding_box(role(:alert))
  expect box.y >= 0.0 and box.y + box.height < 150.0
  expect not tab.overflows_horizontally(css("html, [role=alert]"))
}

test "Undo in a tab with unsaved work doesn't erase what another tab has saved meanwhile" {
  tab = open_alder()
  tab.set_storage_full(true)
  for hours in [5, 6] { perform(tab, :change, hours) }
  tab.set_storage_full(false)
  perform(tab, :other_tab_saves, 2)
  theirs = saved_text(tab)
  tab.click("Undo")
  expect tab.is_visible("5 hours") and is_warning(tab)
  expect saved_text(tab) == theirs
}

type Act =
  | change
  | undo
  | redo
  | erase
  | restore
  | refused_change
  | work_on_sample
  | other_tab_saves

// `number` makes each change differ from those before it.
fn perform(tab: BrowserTab, act: Act, number: Int) {
  other = stocked_hospital(0, carts: number)
  match act {
    :change | :refused_change => {
      for step in [role(:tab, "Round"), "Change the margin"] { tab.click(step) }
      tab.type(css("dialog input"), if act is :change { "{number}" } else { "99" })
      tab.click("Save")
      if act is :refused_change { tab.click("Cancel") }
    }
    :undo => tab.press("ctrl+z")
    :redo => tab.press("ctrl+shift+z")
    :erase => erase_hospital(tab)
    :restore => restore_backup(tab, json.encode(other))
    :work_on_sample => {
      was_warning = is_warning(tab)
      for step in ["Sample", role(:tab, "Board"), "Next hour"] { tab.click(step) }
      expect is_warning(tab) == was_warning
      tab.click("My hospital")
    }
    :other_tab_saves => store_hospital(tab, other)
  }
}

test "only Erase and Restore, which ask first, replace what another tab saved over unsaved work" {
  set_time_limit(120s)
  act = each(Act.all.filter(act => act is not :other_tab_saves))
  tab = open_alder()
  tab.set_storage_full(true)
  for hours in [4, 5, 6] { perform(tab, :change, hours) }
  perform(tab, :undo, 0)
  tab.set_storage_full(false)
  perform(tab, :other_tab_saves, 2)
  theirs = saved_text(tab)
  perform(tab, act, 7)
  is_kept = act is not :erase | :restore
  expect (saved_text(tab) == theirs, is_warning(tab)) == (is_kept, is_kept)
}

test "whatever is done, and whenever storage is full, the page warns just while work is unsaved" {
  set_time_limit(240s)
  var dice = random.new(each(1, 2, 3)), acts = Act.all[..] + Act.all
  dice.shuffle(edit acts)
  tab = open_alder()
  for index, act in acts {
    is_full = dice.below(3) > 0
    tab.set_storage_full(is_full)
    perform(tab, act, index + 1)
    dismiss_all(tab)
    if download_backup(tab) != saved_text(tab) {
      expect is_warning(tab)
    } else if not is_full {
      expect not is_warning(tab)
    }
  }
}
