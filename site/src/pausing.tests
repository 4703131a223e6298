// Pausing, and what a pause does as a day ends.
import test_tabs { BrowserTab, wait }
import ./rules/geometry { point }
import ./rules/lease { lease_on }
import ./steps/monday { hold_last_dog_at_gate, is_biscuit_at, puddle, wash }
import ./steps/player {
  carry, clock, drag, foot_of_bill, is_paused, neglect, open_weekday, point_to, scores, start_over,
}
import ./steps/saves { has_stored_bests }
import ./steps/tenant { morning_of, open_up }

with test_tabs

test "P brings the bill and the replay of a day that has just ended the lease" {
  set_time_limit(180s)
  tab = morning_of(lease_on(3, 2000))
  open_up(tab)
  neglect(tab, until: :lease_counted)
  tab.press("p")
  expect not is_paused(tab) and tab.is_visible("The worst chain, slowly")
  expect foot_of_bill(tab) == [
    "Total −$83.20",
    "Rent, not paid $45.00",
    "Till −$63.20",
    "The lease is up. You paid for 2 days.",
  ]
}

test "a player who leaves as a paid day ends comes back to its bill" {
  set_time_limit(360s)
  tab = morning_of(lease_on(12, 73_000))
  open_up(tab)
  neglect(tab, until: :lease_counted)
  tab.hide()
  tab.show()
  expect not is_paused(tab) and tab.is_visible("On to day 13")
  expect foot_of_bill(tab) == ["Total −$304.00", "Rent, paid −$180.00", "Till $246.00"]
}

test "a pause that puts the last dog down at the gate brings the bill" {
  set_time_limit(180s)
  tab = open_weekday("Monday", width: 320, height: 320)
  hold_last_dog_at_gate(tab)
  tab.press("p")
  expect not is_paused(tab) and tab.is_visible("Monday's bill")
  expect tab.is_visible("Dogs sent home ×6")
}

type Way = key | button | held_enter | leaving

fn pause_by(tab: BrowserTab, way: Way) {
  match way {
    :key => tab.press("p")
    :button => tab.double_click("Pause")
    :held_enter => {
      tab.focus("Pause")
      tab.key_down("enter")
      for _ in 0..3 { tab.key_repeat("enter") }
      tab.key_up("enter")
    }
    :leaving => {
      tab.hide()
      tab.show()
    }
  }
}

// A neglected Monday's last chain goes on for five seconds after closing time.
test "each way of pausing stops a last chain, and brings the bill once the day has counted" {
  set_time_limit(360s)
  way = each(Way.all)
  tab = open_weekday("Monday", width: 320, height: 320)
  wait(89s)
  expect clock(tab) == "0:00"
  var pauses = 0
  while not has_stored_bests(tab) {
    pause_by(tab, way)
    expect is_paused(tab)
    pauses += 1
    tab.press("escape")
    wait(600ms)
  }

  expect pauses >= 7 and foot_of_bill(tab) == []
  pause_by(tab, way)
  expect not is_paused(tab) and tab.is_visible("The worst chain, slowly")
  expect foot_of_bill(tab)[0] == "Total −$68.40"
}

test "leaving the tab in the middle of a drag puts the dog down and stops the clock" {
  tab = open_weekday("Monday")
  carry(tab, puddle, point(200, 520))
  tab.hide()
  tab.show()
  wait(5s)
  tab.pointer_up()
  tab.click("Carry on")
  expect clock(tab) == "1:29"
  point_to(tab, point(760, 500))
  expect is_biscuit_at(tab, point(200, 520)) and not is_biscuit_at(tab, point(760, 500))
  drag(tab, point(200, 520), point(760, 500))
  expect is_biscuit_at(tab, point(760, 500))
}

test "starting over clears the day" {
  tab = open_weekday("Monday")
  wash(tab, puddle, 5s, 4s)
  start_over(tab)
  expect scores(tab) == ["1:30", "0 of 6", "$0.00", "$0.00"]
}
