// How a day counts: in its lease's till, or as a weekday's best.
import test_tabs { css, open_blank_tab, open_tab, wait }
import ./rules/lease { lease_on }
import ./steps/monday { send_every_dog_home }
import ./steps/player { foot_of_bill, neglect, open_menu, quit_to_menu, scores, start_over }
import ./steps/saves { bests_key, record_key }
import ./steps/tenant { ask_for_lease, books, carry_on, morning_of, open_up, send_home, take_lease }

with test_tabs

const first_morning: List<Text> = ["Lease 512, day 1", "$30.00", "$15.00"]
const second_morning: List<Text> = ["Lease 512, day 2", "$85.00", "$30.00"]

test "quitting or starting over returns to the morning, with nothing counted" {
  set_time_limit(120s)
  tab = take_lease("512")
  open_up(tab)
  expect scores(tab) == ["1:30", "0 of 6", "$0.00", "$0.00"] and tab.is_visible("Day 1")
  send_home(tab, 1)
  start_over(tab)
  expect books(tab) == first_morning
  open_up(tab)
  expect scores(tab) == ["1:30", "0 of 6", "$0.00", "$0.00"]
  quit_to_menu(tab)
  tab.click("Carry on lease 512: day 1, $30.00")
  expect books(tab) == first_morning
}

test "a reload loses a day until its last dog leaves, and then it has counted once" {
  set_time_limit(180s)
  tab = take_lease("512")
  open_up(tab)
  tab.store(:local, bests_key, `{"best": {"monday": 6000}}`)
  send_home(tab, 2)
  tab.reload()
  carry_on(tab)
  expect books(tab) == first_morning

  open_up(tab)
  send_home(tab, 6)
  expect foot_of_bill(tab) == []
  for _ in 0..3 {
    tab.reload()
    expect tab.is_visible("Best $60.00") and tab.is_visible("Your record is 1 day.")
    carry_on(tab)
    expect books(tab) == second_morning
  }
}

test "of two tabs that open one day, the second to finish is told that it didn't count" {
  set_time_limit(180s)
  second = take_lease("512")
  open_up(second)
  second.hide()
  first = open_menu()
  carry_on(first)
  open_up(first)
  send_home(first, 6)
  wait(1s)
  expect foot_of_bill(first) == ["Total $70.00", "Rent, paid −$15.00", "Till $85.00"]
  expect first.texts(css(".actions button")) == ["On to day 2", "Dog by dog", "Menu"]
  expect first.count(css(".stars")) == 0 and first.is_visible("Day 1's bill")

  first.click("On to day 2")
  expect books(first) == second_morning
  first.close()

  second.show()
  second.click("Carry on")
  neglect(second)
  expect foot_of_bill(second)[1..]
    == ["This day didn't count, since another tab had already counted it."]
  second.click("On to day 2")
  expect books(second) == second_morning
}

test "a day doesn't count if another tab has replaced its lease, even with the same number" {
  set_time_limit(180s)
  tab = take_lease("512")
  open_up(tab)
  tab.click("Pause")
  other = open_menu()
  ask_for_lease(other, "512")
  other.click("Replace it")
  other.close()
  tab.click("Carry on")
  neglect(tab)
  expect foot_of_bill(tab)[1..]
    == ["This day didn't count, since its lease has been replaced or dropped."]
  tab.click("Menu")
  carry_on(tab)
  expect books(tab) == first_morning
}

test "a neglected day 3 ends the lease, and the record is 2 days unless it was higher" {
  set_time_limit(180s)
  (earlier, record) = each(("1", "Your record is 2 days."), ("3", "Your record is 3 days."))
  tab = morning_of(lease_on(3, 2000))
  tab.store(:local, record_key, earlier)
  open_up(tab)
  neglect(tab)
  expect foot_of_bill(tab) == [
    "Total −$83.20",
    "Rent, not paid $45.00",
    "Till −$63.20",
    "The lease is up. You paid for 2 days.",
  ]
  expect tab.texts(css(".actions button")) == ["Dog by dog", "Menu"]
  expect tab.is_visible("The worst chain, slowly")
  tab.click("Dog by dog")
  expect tab.count(css("tbody tr")) == 8
  tab.click("Close")

  tab.click("Menu")
  expect tab.is_visible(record) and not tab.has_text(css("main"), "Carry on")
  ask_for_lease(tab, "8")
  expect books(tab)[0] == "Lease 8, day 1"
}

test "a day's total is kept over a reload, unless there's a better one" {
  set_time_limit(120s)
  (earlier, best) = each((6999, "Best $70.00"), (7001, "Best $70.01"))
  other_tab = open_blank_tab()
  other_tab.store(:local, bests_key, "\{\"best\": \{\"monday\": {earlier}}}")
  tab = send_every_dog_home()
  wait(1s)
  tab.click("Menu")
  tab.reload()
  expect tab.is_visible(best)
}

test "a day's total is kept if the player leaves as the last dog does" {
  set_time_limit(120s)
  tab = send_every_dog_home()
  tab.hide()
  wait(1m)
  tab.close()
  expect open_tab("/").is_visible("Best $70.00")
}
