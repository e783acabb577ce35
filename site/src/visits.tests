// Helpers for page tests.
import json
import test_tabs { BrowserTab, css, open_blank_tab, wait }
import ./rules/hospital { Hospital }
import ./rules/linen { Counts }
import ./rules/scenes { hour, move, small_hospital }

// Cart 1 has been on Alder for 10 hours, and cart 2 on Birch for 9. Cart 3 spent the day before on
// Alder, which got through 24 of each item and lost 2 sheets, and is now at soiled pickup. Cart 4
// is empty in the store. 5 towels have worn out, which leaves 80 sheets and 115 towels on the
// shelf.
pub fn busy_hospital() -> Hospital {
  var hospital = small_hospital(opened: -40)
  move(edit hospital, -34, 3, :ward(1))
  move(edit hospital, -10, 1, :ward(1))
  move(edit hospital, -10, 3, :pickup, counted: Counts(38, 60), unused: Counts(16, 36))
  move(edit hospital, -9, 2, :ward(2))
  hospital.apply(:write_off(Counts(0, 5)), hour(-1))
  hospital
}

pub fn open_hospital(hospital: Hospital) -> BrowserTab {
  tab = open_blank_tab()
  tab.store(:local, "opens-sample", "false")
  tab.visit("/")
  tab.store(:unsent, "hospital", json.encode(hospital))

  // This keeps the times that are shown clear of a minute's edge.
  wait(30s)
  tab
}

pub fn sums(tab: BrowserTab) -> List<Text> { tab.texts(css(".sum b")) }

pub fn card(number: Int) -> Text { css("#cart-{number}") }

pub fn enter(tab: BrowserTab, title: Str, sheets: Int, towels: Int) {
  tab.type("{title}: sheets", "{sheets}")
  tab.type("{title}: towels", "{towels}")
}

pub fn open_ward(tab: BrowserTab, name: Str) { tab.click(css(".ranking button", showing: name)) }

pub fn rows(tab: BrowserTab) -> List<Text> { tab.texts(css("tbody tr:has(td + td)")) }

// The clock is then just at `hours`, so that a ward which just lasts isn't a moment off.
pub fn open_hospital_at(hospital: Hospital, hours: Int) -> BrowserTab {
  tab = open_blank_tab()
  tab.store(:local, "opens-sample", "false")
  wait(1h * hours)
  tab.visit("/")
  tab.store(:unsent, "hospital", json.encode(hospital))
  tab
}
