import json
import test_tabs { BrowserTab, css, open_tab }
import ../rules/hospital { Hospital }
import ../visits { busy_hospital, open_hospital, sums }

with test_tabs

fn pick(tab: BrowserTab, item: Str) {
  tab.click("More")
  tab.click(item)
}

fn choose_file(tab: BrowserTab, text: Str) {
  tab.add_file("backup.json", "application/json", text.bytes)
  tab.type(css("input[type=file]"), "backup.json")
}

test "a backup brings back a hospital that was erased" {
  tab = open_hospital(busy_hospital())
  pick(tab, "Backups")
  tab.click("Download")
  tab.click("Done")
  pick(tab, "Erase my hospital")
  tab.click("Erase")
  expect tab.count(css(".cart")) == 0
  pick(tab, "Backups")
  choose_file(tab, tab.downloads()[0].text())
  tab.click("Replace")
  expect tab.stored(:unsent, "hospital") == json.encode(busy_hospital())
}

test "a file that isn't a sound backup is turned down" {
  tab = open_hospital(busy_hospital())
  pick(tab, "Backups")
  sound = json.encode(busy_hospital())
  choose_file(
    tab,
    each("hello", `{"name": "some other file"}`, sound.replace(`"sheets":80`, `"sheets":81`)),
  )
  expect tab.is_visible("That isn’t a backup, or its books don’t balance.")
}

test "erasing can be declined, or undone" {
  tab = open_hospital(busy_hospital())
  before = sums(tab)
  pick(tab, "Erase my hospital")
  tab.click("Cancel")
  expect sums(tab) == before
  pick(tab, "Erase my hospital")
  tab.click("Erase")
  tab.click("Undo")
  expect sums(tab) == before
}

test "the sample can be put back as it began" {
  tab = open_tab("/")
  before = tab.texts(css(".ranking"))
  tab.click("Next hour")
  pick(tab, "Reset the sample")
  expect tab.texts(css(".ranking")) == before
}

test "the backup of a hospital that can't be read isn't an empty one" {
  tab = open_hospital(busy_hospital())
  tab.store(:unsent, "hospital", json.encode(busy_hospital()).replace(`"sheets":80`, `"sheets":81`))
  tab.reload()
  pick(tab, "Backups")
  tab.click("Download")
  expect tab.downloads()[0].text().contains("Alder")
}

test "a backup is whatever is saved, whether or not the tab has heard of it or can read it" {
  sound = json.encode(busy_hospital())
  saved = each(sound.replace("Alder", "Ash"), sound.replace("moved", "flew"), sound.first_bytes(99))
  tab = open_hospital(busy_hospital())
  pick(tab, "Backups")
  tab.store(:unsent, "hospital", saved, is_heard: each(false, true))
  tab.click("Download")
  expect tab.downloads()[0].text() == saved
}

test "a backup has the work that a full store couldn't take" {
  tab = open_hospital(busy_hospital())
  tab.set_storage_full(true)
  for step in ["Send cart 4", "Deliver", "More", "Backups", "Download"] { tab.click(step) }
  expect json.decode<Hospital>(tab.downloads()[0].text()).carts_at(:ward(2)) == [2, 4]
}

test "a backup with an absurd guess is turned down" {
  tab = open_hospital(busy_hospital())
  pick(tab, "Backups")
  choose_file(tab, json.encode(busy_hospital()).replace(`:120}`, `:9000000000000000000}`))
  expect tab.has_text(css("dialog .danger"), "That isn’t a backup")
}
