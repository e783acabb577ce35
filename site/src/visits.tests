// Helpers for page tests.
import json
import test_tabs { BrowserTab, css, open_blank_tab, role, wait }
import ./rules/hospital { Hospital }
import ./rules/linen { Counts }
import ./rules/scenes { hour, move, small_hospital }

// Cart 1 has been on Alder for 10 hours, and cart 2 on Birch for 9. Cart 3 spent the day before on
// Alder, which got through 24 of each item and lost 2 sheets, and is now at soiled pickup. Cart 4
// is empty in the store. 5 towels have worn out, which leaves 80 sheets and 115 towels on the
// shelf.
pub fn busy_hospital() -> Hospital {
  var hospital = small_hospital(opened: -40)
  move(edit hospital, -34, 3, :ward(1))
  move(edit hospital, -10, 1, :ward(1))
  move(edit hospital, -10, 3, :pickup, counted: Counts(38, 60), unused: Counts(16, 36))
  move(edit hospital, -9, 2, :ward(2))
  hospital.apply(:write_off(Counts(0, 5)), hour(-1))
  hospital
}

pub fn open_hospital(hospital: Hospital) -> BrowserTab {
  tab = open_hospital_at(hospital, 0)

  // This keeps the times that are shown clear of a minute's edge.
  wait(30s)
  tab
}

// The clock is then just at `hours`, so that a ward which just lasts isn't a moment off.
pub fn open_hospital_at(hospital: Hospital, hours: Int) -> BrowserTab {
  tab = open_blank_tab()
  tab.store(:local, "opens-sample", "false")
  wait(1h * hours)
  tab.visit("/")
  store_hospital(tab, hospital)
  tab
}

// This is what the browser has of My hospital, which may not be what the tab shows.
pub fn saved_text(tab: BrowserTab) -> Text? { tab.stored(:unsent, "hospital") }

pub fn saved_hospital(tab: BrowserTab) -> Hospital {
  json.decode<Hospital>(saved_text(tab) else panic("nothing is saved"))
}

// Saves My hospital as another tab would. A tab that's frozen doesn't hear of it.
pub fn store_text(tab: BrowserTab, text: Str, is_heard: Bool = true) {
  tab.store(:unsent, "hospital", text, is_heard: is_heard)
}

pub fn store_hospital(tab: BrowserTab, hospital: Hospital, is_heard: Bool = true) {
  store_text(tab, json.encode(hospital), is_heard: is_heard)
}

pub fn pick_from_menu(tab: BrowserTab, item: Str) {
  for step in ["More", role(:menuitem, item)] { tab.click(step) }
}

// This is My hospital as the tab has it, whether or not that's saved.
pub fn download_backup(tab: BrowserTab) -> Text {
  pick_from_menu(tab, "Backups")
  for step in ["Download", "Done"] { tab.click(step) }
  tab.downloads().last()?.text() else panic("nothing was downloaded")
}

// This stops at the page's question, or its refusal.
pub fn choose_backup(tab: BrowserTab, text: Str) {
  pick_from_menu(tab, "Backups")
  tab.add_file("backup.json", "application/json", text.bytes)
  tab.type(css("input[type=file]"), "backup.json")
}

pub fn restore_backup(tab: BrowserTab, text: Str) {
  choose_backup(tab, text)
  tab.click("Replace")
}

pub fn erase_hospital(tab: BrowserTab) {
  pick_from_menu(tab, "Erase my hospital")
  tab.click("Erase")
}

pub fn sums(tab: BrowserTab) -> List<Text> { tab.texts(css(".sum b")) }

pub fn rows(tab: BrowserTab) -> List<Text> { tab.texts(css("tbody tr:has(td + td)")) }

pub fn card(number: Int) -> Text { css("#cart-{number}") }

pub fn enter(tab: BrowserTab, title: Str, sheets: Int, towels: Int) {
  tab.type("{title}: sheets", "{sheets}")
  tab.type("{title}: towels", "{towels}")
}

pub fn open_ward(tab: BrowserTab, name: Str) { tab.click(css(".ranking button", showing: name)) }

pub fn add_round_time(tab: BrowserTab, time: Str) {
  tab.click("Add a time")
  tab.type("Every day at", time)
  tab.click("Add")
}

pub fn round_list(tab: BrowserTab, title: Str) -> List<Text> {
  tab.texts(css("[aria-label='{title} list'] li"))
}
