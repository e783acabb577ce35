// What the page says when the browser won't save My hospital.
import json
import test_tabs { BrowserTab, css, role, wait }
import ./rules/hospital { Hospital }
import ./rules/linen { Counts }
import ./rules/scenes { hour, monday_at_15, stocked_hospital }
import ./screens { Screen }
import ./visits { card, open_hospital_at }

with test_tabs

fn open_alder() -> BrowserTab {
  var hospital = stocked_hospital(0)
  hospital.apply(:add_ward("Alder", Counts(24, 24)), hour(0))
  open_hospital_at(hospital, monday_at_15)
}

fn deliver(tab: BrowserTab, cart: Int) {
  for step in [role(:tab, "Board"), "Send cart {cart}", role(:button, "Deliver")] {
    tab.click(step)
  }
}

// Toasts go by themselves.
fn dismiss_all(tab: BrowserTab) {
  wait(10s)
  if tab.count(role(:button, "Dismiss")) > 0 { tab.click("Dismiss") }
}

fn is_warning(tab: BrowserTab) -> Bool {
  tab.texts(role(:alert))
    .any(text => text.contains("couldn’t be saved") and text.contains("Backups"))
}

fn expect_warning_everywhere(tab: BrowserTab) {
  for screen in Screen.all {
    tab.click(role(:tab, screen.label))
    expect is_warning(tab)
  }
}

test "the warning of unsaved work stays on every screen, until that work is saved" {
  set_time_limit(120s)
  tab = open_alder()
  tab.set_storage_full(true)
  deliver(tab, 1)
  dismiss_all(tab)
  wait(1m)
  expect_warning_everywhere(tab)
  deliver(tab, 2)
  expect_warning_everywhere(tab)

  for step in ["More", role(:menuitem, "Backups"), "Download", "Done"] { tab.click(step) }
  expect json.decode<Hospital>(tab.downloads()[0].text()).carts_at(:ward(1)) == [1, 2]
  tab.set_storage_full(false)
  expect is_warning(tab)

  deliver(tab, 3)
  expect not is_warning(tab)
  tab.reload()
  for cart in 1..=3 {
    expect tab.name_of(card(cart)) == "Cart {cart}, Alder, 40 sheets and 60 towels"
  }
}
