// Steps that the page tests of the long lease share.
import json
import test_tabs { BrowserTab, css, wait }
import ../rules/lease { Lease }
import ./player { open_menu, scores }

pub fn ask_for_lease(tab: BrowserTab, typed: Str) {
  tab.type("Lease number", typed)
  tab.click("Take a new lease")
  wait(200ms)
}

pub fn take_lease_7() -> BrowserTab {
  tab = open_menu()
  ask_for_lease(tab, "7")
  tab
}

pub fn carry_on(tab: BrowserTab) {
  tab.click(css("button", showing: "Carry on lease"))
  wait(200ms)
}

pub fn morning_of(lease: Lease) -> BrowserTab {
  tab = open_menu()
  tab.store(:local, "wet-dogs.lease", json.encode(lease))
  carry_on(tab)
  tab
}

// The morning's heading, the till and tonight's rent.
pub fn books(tab: BrowserTab) -> List<Text> { tab.texts(css(".books :is(h1, dd)")) }

// A small window makes a day cheaper.
pub fn open_up(tab: BrowserTab) {
  tab.resize(320, 320)
  tab.click("Open up")
  wait(200ms)
}

// Sends each dog on in turn, and stops as the last of these leaves. On day 1 of lease 512, all six
// make a total of $70.
pub fn send_home(tab: BrowserTab, count: Int) {
  loop {
    for key in ["n", "s"] { tab.press(key) }
    if scores(tab)[1] == "{count} of 6" { return }
    wait(500ms)
  }
}

// The title and the words of the question that's open, if one is.
pub fn question(tab: BrowserTab) -> List<Text> { tab.texts(css("dialog :is(h2, p)")) }

pub fn question_about(number: Int, day: Int, till: Str) -> List<Text> {
  ["Give up lease {number}?", "It's on day {day}, with {till} in the till. Only one lease is kept."]
}
