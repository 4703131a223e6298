// The menu's weekdays, and its form for a new lease.
import test_tabs { css, open_tab }
import ./steps/player { choose_weekday, day_captions, open_menu, quit_to_menu, scores }
import ./steps/saves { bests_key, lease_text }
import ./steps/tenant { ask_for_lease, books }

with test_tabs

test "anything but a number from 1 to 9999 is refused, and starts nothing" {
  tab = open_menu()
  for typed in ["0", "10000", "1.5", "pug", "-7", "1e3", "7 7", "99999999999999999999"] {
    ask_for_lease(tab, typed)
    expect tab.is_visible("Type a whole number from 1 to 9999, or leave it blank.")
    expect books(tab) == [] and lease_text(tab) is none
  }

  number = each("1", "9999")
  ask_for_lease(tab, " {number} ")
  expect books(tab)[0] == "Lease {number}, day 1"
}

test "the menu shows saved bests, suggests the first day without a star, and opens any day" {
  tab = open_tab("/")
  expect tab.is_visible("Open up on Monday")
  tab.store(:local, bests_key, `{"best": {"monday": 6000, "tuesday": -120}}`)
  expect day_captions(tab) == ["Best $60.00", "Best −$1.20", "11 dogs", "15 dogs", "17 dogs"]
  expect tab.count(css(".earned")) == 2 and tab.is_visible("Open up on Tuesday")
  choose_weekday(tab, "Friday")
  expect scores(tab) == ["2:15", "0 of 17", "$0.00", "$0.00"]

  // A day that's abandoned sets no record.
  quit_to_menu(tab)
  expect tab.is_visible("17 dogs")
}
