// Steps that the page tests of the long lease share.
import json
import test_tabs { BrowserTab, css, open_tab, wait }
import ./rules/lease { Lease }

pub fn open_menu(width: Int = 900, height: Int = 640) -> BrowserTab {
  tab = open_tab("/")
  tab.resize(width, height, pixel_ratio: if height > width { 2.0 } else { 1.0 })
  tab.set_frame_rate(10)
  wait(100ms)
  tab
}

pub fn ask_for_lease(tab: BrowserTab, typed: Str) {
  tab.type("Lease number", typed)
  tab.click("Take a new lease")
  wait(200ms)
}

pub fn take_lease_7() -> BrowserTab {
  tab = open_menu()
  ask_for_lease(tab, "7")
  tab
}

pub fn carry_on(tab: BrowserTab) {
  tab.click(css("button", showing: "Carry on lease"))
  wait(200ms)
}

pub fn morning_of(lease: Lease) -> BrowserTab {
  tab = open_menu()
  tab.store(:local, "wet-dogs.lease", json.encode(lease))
  carry_on(tab)
  tab
}

// The morning's heading, the till and tonight's rent.
pub fn books(tab: BrowserTab) -> List<Text> { tab.texts(css(".books :is(h1, dd)")) }
