import json
import test_tabs { css }
import ../rules/hospital { Hospital }
import ../visits {
  busy_hospital, choose_backup, download_backup, erase_hospital, open_hospital, pick_from_menu,
  restore_backup, saved_text, store_text, sums,
}

with test_tabs

test "a backup brings back a hospital that was erased" {
  tab = open_hospital(busy_hospital())
  backup = download_backup(tab)
  erase_hospital(tab)
  expect tab.count(css(".cart")) == 0
  restore_backup(tab, backup)
  expect saved_text(tab) == json.encode(busy_hospital())
}

test "a file that isn't a sound backup is turned down" {
  tab = open_hospital(busy_hospital())
  sound = json.encode(busy_hospital())
  choose_backup(
    tab,
    each("hello", `{"name": "some other file"}`, sound.replace(`"sheets":80`, `"sheets":81`)),
  )
  expect tab.is_visible("That isn’t a backup, or its books don’t balance.")
}

test "erasing can be declined, or undone" {
  tab = open_hospital(busy_hospital())
  before = sums(tab)
  pick_from_menu(tab, "Erase my hospital")
  tab.click("Cancel")
  expect sums(tab) == before
  erase_hospital(tab)
  tab.click("Undo")
  expect sums(tab) == before
}

test "the backup of a hospital that can't be read isn't an empty one" {
  tab = open_hospital(busy_hospital())
  store_text(tab, json.encode(busy_hospital()).replace(`"sheets":80`, `"sheets":81`))
  tab.reload()
  expect download_backup(tab).contains("Alder")
}

test "a backup is whatever is saved, whether or not the tab has heard of it or can read it" {
  sound = json.encode(busy_hospital())
  saved = each(sound.replace("Alder", "Ash"), sound.replace("moved", "flew"), sound.first_bytes(99))
  tab = open_hospital(busy_hospital())
  pick_from_menu(tab, "Backups")
  store_text(tab, saved, is_heard: each(false, true))
  tab.click("Download")
  expect tab.downloads()[0].text() == saved
}

test "a backup has the work that a full store couldn't take" {
  tab = open_hospital(busy_hospital())
  tab.set_storage_full(true)
  for step in ["Send cart 4", "Deliver"] { tab.click(step) }
  expect json.decode<Hospital>(download_backup(tab)).carts_at(:ward(2)) == [2, 4]
}

test "a backup with an absurd guess is turned down" {
  tab = open_hospital(busy_hospital())
  choose_backup(tab, json.encode(busy_hospital()).replace(`:120}`, `:9000000000000000000}`))
  expect tab.has_text(css("dialog .danger"), "That isn’t a backup")
}
