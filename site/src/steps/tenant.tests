// Steps that the page tests of the long lease share.
import test_tabs { BrowserTab, css, wait }
import ../rules/lease { Lease }
import ./player { open_menu, press_keys, scores }
import ./saves { store_lease }

pub fn ask_for_lease(tab: BrowserTab, typed: Str) {
  tab.type("Lease number", typed)
  tab.click("Take a new lease")
  wait(200ms)
}

// A new tab, on the first morning of a lease.
pub fn take_lease(number: Str, width: Int = 900, height: Int = 640) -> BrowserTab {
  tab = open_menu(width: width, height: height)
  ask_for_lease(tab, number)
  tab
}

pub fn carry_on(tab: BrowserTab) {
  tab.click(css("button", showing: "Carry on lease"))
  wait(200ms)
}

pub fn morning_of(lease: Lease) -> BrowserTab {
  tab = open_menu()
  store_lease(tab, lease)
  carry_on(tab)
  tab
}

// The morning's heading, the till and tonight's rent.
pub fn books(tab: BrowserTab) -> List<Text> { tab.texts(css(".books :is(h1, dd)")) }

// Returns what the shop says.
pub fn ask_shop_for(tab: BrowserTab, noun: Str) -> ignorable Text {
  tab.click(css(".shop button", showing: "Buy {noun}"))
  wait(200ms)
  tab.texts(css(".reply"))[0]
}

// A small window makes a day cheaper.
pub fn open_up(tab: BrowserTab) {
  tab.resize(320, 320)
  tab.click("Open up")
  wait(200ms)
}

// Sends each dog on in turn, and stops as the last of these leaves. On day 1 of lease 512, all six
// make a total of $70.
pub fn send_home(tab: BrowserTab, count: Int) {
  loop {
    press_keys(tab, "n s")
    if scores(tab)[1] == "{count} of 6" { return }
    wait(500ms)
  }
}
