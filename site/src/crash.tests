// What's left after the browser is killed.
import json
import test_tabs { BrowserTab, css, open_blank_tab, wait }
import ./rules/lease { lease_on }
import ./tenant { ask_for_lease, books, carry_on, foot_of_bill, open_menu, open_up, send_home }

with test_tabs

// A browser writes its local storage to disk up to a minute late. This is what it last wrote.
type Disk = Map<Text, Text>

fn written(tab: BrowserTab) -> Disk {
  Map.of(tab.stored_keys(:local), key => (key, tab.stored(:local, key) else panic("it's listed")))
}

fn start_from(disk: Disk) -> BrowserTab {
  blank = open_blank_tab()
  for key in blank.stored_keys(:local) { blank.store(:local, key, none) }
  for key, text in disk { blank.store(:local, key, text) }
  blank.close()
  open_menu(width: 320, height: 320)
}

// Kills the browser in two seconds, and starts it again.
fn kill(tab: BrowserTab, disk: Disk) -> BrowserTab {
  wait(2s)
  tab.close()
  start_from(disk)
}

// The lease that the menu offers, Monday's best and the record.
fn offers(tab: BrowserTab) -> List<Text> {
  tab.texts(css(".actions button + button, .days li:first-child small:last-child, .record"))
}

// As the game left it before it kept anything but local storage.
fn earlier_saves() -> Disk {
  var disk = Disk()
  disk["wet-dogs.lease"] = json.encode(lease_on(2, 8500, number: 512))
  disk["wet-dogs.longest-lease"] = "1"
  disk["wet-dogs.records"] = `{"best":{"monday":7000}}`
  disk
}

fn menu_with(lease: Str) -> List<Text> {
  ["Carry on lease {lease}", "Best $70.00", "Your record is 1 day."]
}

test "an earlier version's saves carry over, and a hedge that's then bought outlasts a kill" {
  set_time_limit(120s)
  first = start_from(earlier_saves())
  expect offers(first) == menu_with("512: day 2, $85.00")
  carry_on(first)
  first.click(css(".shop button", showing: "Buy potted hedge"))
  tab = kill(first, earlier_saves())
  for _ in 0..3 {
    expect offers(tab) == menu_with("512: day 2, $65.00")
    carry_on(tab)
    expect tab.is_visible("$20.00 · own 1 of 2")
    tab.reload()
  }
}

test "a day stays counted, once, if the browser is killed two seconds after its bill" {
  set_time_limit(180s)
  first = open_menu()
  ask_for_lease(first, "512")
  disk = written(first)
  open_up(first)
  send_home(first, 6)
  wait(1s)
  expect foot_of_bill(first) == ["Total $70.00", "Rent, paid −$15.00", "Till $85.00"]
  tab = kill(first, disk)
  for _ in 0..2 {
    expect tab.is_visible("Your record is 1 day.")
    carry_on(tab)
    expect books(tab) == ["Lease 512, day 2", "$85.00", "$30.00"]
    tab.reload()
  }
}
