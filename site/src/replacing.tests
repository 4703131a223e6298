// Taking a new lease while other tabs change the one that's kept.
import json
import test_tabs { BrowserTab, css, wait }
import ./player { drag, tub }
import ./rules/geometry { point }
import ./rules/lease { lease_on }
import ./tenant {
  ask_for_lease, books, carry_on, open_menu, open_up, question, question_about, send_home,
}

with test_tabs

// A tab that has taken one lease, and is asking whether to give it up for lease 9.
fn ask_about(number: Str) -> BrowserTab {
  tab = open_menu(width: 320, height: 320)
  ask_for_lease(tab, number)
  tab.click("Menu")
  ask_for_lease(tab, "9")
  tab
}

fn answer(tab: BrowserTab, button: Str) {
  tab.click(button)
  wait(1s)
}

const new_morning: List<Text> = ["Lease 9, day 1", "$30.00", "$15.00"]

test "a lease that another tab has taken since the question gets a question of its own" {
  set_time_limit(300s)
  tab = ask_about("7")
  tab.hide()
  other = open_menu()
  ask_for_lease(other, "512")
  other.click("Replace it")
  open_up(other)
  send_home(other, 6)
  other.close()

  tab.show()
  expect question(tab) == question_about(7, 1, "$30.00")
  answer(tab, "Replace it")
  expect question(tab) == question_about(512, 2, "$85.00")
  if each(true, false) {
    answer(tab, "Keep it")
    expect tab.is_visible("Carry on lease 512: day 2, $85.00")
  } else {
    answer(tab, "Replace it")
    expect books(tab) == new_morning
    tab.click("Menu")
    expect tab.is_visible("Your record is 1 day.")
  }
}

test "a purchase in another tab brings the question back, but a tub that was moved doesn't" {
  set_time_limit(120s)
  tab = ask_about("512")
  other = open_menu()
  carry_on(other)
  if each(true, false) {
    other.click(css(".shop button", showing: "Buy potted hedge"))
    answer(tab, "Replace it")
    expect question(tab) == question_about(512, 1, "$10.00")
  } else {
    before = other.stored(:local, "wet-dogs.lease")
    drag(other, tub, point(800, 520))
    expect other.stored(:local, "wet-dogs.lease") != before
  }

  answer(tab, "Replace it")
  expect books(tab) == new_morning
}

test "a tab that has missed another's save still asks about that lease" {
  tab = open_menu()
  tab.store(:local, "wet-dogs.lease", json.encode(lease_on(12, 73_000)), is_heard: false)
  expect not tab.has_text(css("main"), "Carry on")
  ask_for_lease(tab, "9")
  expect question(tab) == question_about(7, 12, "$730.00")
  answer(tab, "Keep it")
  expect tab.is_visible("Carry on lease 7: day 12, $730.00")
}
