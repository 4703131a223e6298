// What's left after the browser is killed.
import json
import test_tabs { BrowserTab, wait }
import ./rules/geometry { point }
import ./rules/lease { Lease, lease_on }
import ./steps/monday { tub }
import ./steps/player { choose_weekday, day_captions, drag, foot_of_bill, neglect, open_menu }
import ./steps/saves {
  Disk, backup_key, bests_key, lease_key, lease_text, lease_time_key, offers, record_key,
  start_from, store_lease, written,
}
import ./steps/tenant {
  ask_for_lease, ask_shop_for, books, carry_on, open_up, send_home, take_lease,
}

with test_tabs

// Kills the browser in two seconds, and starts it again.
fn kill(tab: BrowserTab, disk: Disk) -> BrowserTab {
  wait(2s)
  tab.close()
  start_from(disk)
}

// As the game left it before it kept anything but local storage.
fn earlier_saves() -> Disk {
  var disk = Disk()
  disk[lease_key] = json.encode(lease_on(2, 8500, number: 512))
  disk[record_key] = "1"
  disk[bests_key] = `{"best":{"monday":7000}}`
  disk
}

fn menu_with(lease: Str) -> List<Text> {
  ["Carry on lease {lease}", "Best $70.00", "Your record is 1 day."]
}

test "an earlier version's saves carry over, and a hedge that's then bought outlasts a kill" {
  set_time_limit(120s)
  first = start_from(earlier_saves())
  expect offers(first) == menu_with("512: day 2, $85.00")
  carry_on(first)
  ask_shop_for(first, "potted hedge")
  tab = kill(first, earlier_saves())
  for _ in 0..3 {
    expect offers(tab) == menu_with("512: day 2, $65.00")
    carry_on(tab)
    expect tab.is_visible("$20.00 · own 1 of 2")
    tab.reload()
  }
}

test "a day stays counted, once, if the browser is killed two seconds after its bill" {
  set_time_limit(180s)
  first = take_lease("512")
  disk = written(first)
  open_up(first)
  send_home(first, 6)
  wait(1s)
  expect foot_of_bill(first) == ["Total $70.00", "Rent, paid −$15.00", "Till $85.00"]
  tab = kill(first, disk)
  for _ in 0..2 {
    expect tab.is_visible("Your record is 1 day.")
    carry_on(tab)
    expect books(tab) == ["Lease 512, day 2", "$85.00", "$30.00"]
    tab.reload()
  }
}

// Each way in which something comes to be saved. `earlier_version` is a tab that keeps no more than
// local storage, and saves while no other is open.
type Save =
  | buy
  | move_tub
  | end_lease
  | take_lease
  | replace_lease
  | weekday
  | earlier_version
  | drop

fn save(tab: BrowserTab, kind: Save) {
  match kind {
    :buy | :move_tub => {
      carry_on(tab)
      if kind == :buy { ask_shop_for(tab, "potted hedge") } else { drag(tab, tub, point(800, 520)) }

      tab.click("Menu")
    }
    :end_lease | :weekday => {
      if kind == :weekday {
        choose_weekday(tab, "Monday")
      } else {
        carry_on(tab)
        open_up(tab)
      }

      neglect(tab)
      tab.click("Menu")
    }
    :take_lease => {
      ask_for_lease(tab, "8")
      tab.click("Menu")
    }
    :replace_lease => {
      ask_for_lease(tab, "9")
      for button in ["Replace it", "Menu"] { tab.click(button) }
    }
    :earlier_version => {
      store_lease(tab, Lease("other", 10), is_heard: false)
      tab.reload()
    }
    :drop => tab.store(:local, lease_key, "damaged")
  }
}

fn all_that_is_kept(tab: BrowserTab) -> (List<Text>, Text) {
  (offers(tab), lease_text(tab) else "null")
}

test "every kind of save outlasts a kill, however far behind the disk was, and none is undone" {
  set_time_limit(360s)
  var first_disk = Disk()
  first_disk[lease_key] = json.encode(lease_on(3, 2000))
  var tab = start_from(first_disk)
  for kind in Save.all {
    (last_disk, before) = (written(tab), all_that_is_kept(tab))
    save(tab, kind)
    after = all_that_is_kept(tab)
    expect after != before
    for disk in [written(tab), last_disk, first_disk, Disk()] {
      tab = kill(tab, disk)
      expect all_that_is_kept(tab) == after
    }
  }
}

test "a tab that has missed a save doesn't put its own older lease in the backup" {
  tab = start_from(earlier_saves())
  store_lease(tab, lease_on(12, 73_000), is_heard: false)
  tab.store(:local, record_key, "11")
  expect offers(kill(tab, earlier_saves()))
    == ["Carry on lease 7: day 12, $730.00", "Best $70.00", "Your record is 11 days."]
}

test "a save outlasts a kill after the clock has been put back" {
  var disk = earlier_saves()
  disk[lease_time_key] = "4000000000000"
  tab = start_from(disk)
  save(tab, :buy)
  expect offers(kill(tab, disk)) == menu_with("512: day 2, $65.00")
}

test "a damaged backup takes nothing away, and is made again" {
  tab = start_from(earlier_saves())
  tab.store_file(backup_key, `{"lease_time": 4000000000000, "lease": {`)
  tab.reload()
  expect offers(tab) == menu_with("512: day 2, $85.00")
  expect offers(kill(tab, Disk())) == menu_with("512: day 2, $85.00")
}

test "each day's higher best is kept, from either place, and outlasts bests that can't be read" {
  first = open_menu()
  first.store_file(backup_key, `{"best":{"monday":6000,"tuesday":5000}}`)
  first.close()
  var disk = Disk()
  disk[bests_key] = `{"best":{"monday":7000,"tuesday":4000}}`
  tab = start_from(disk)
  expect day_captions(tab)[..2] == ["Best $70.00", "Best $50.00"]
  disk[bests_key] = `{"best":{"monday":70`
  expect day_captions(kill(tab, disk))[..2] == ["Best $70.00", "Best $50.00"]
}
