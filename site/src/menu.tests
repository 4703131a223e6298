// Taking a lease, and coming back to it.
import json
import test_tabs { css, open_blank_tab, open_tab, wait }
import ./picture/brush { white }
import ./rules/geometry { point }
import ./rules/lease { lease_on }
import ./steps/player { choose_weekday, color, open_menu, quit_to_menu, scores }
import ./steps/saves { bests_key, lease_key, lease_text }
import ./steps/tenant { ask_for_lease, books, morning_of, take_lease }

with test_tabs

test "lease 7 begins with a morning in Monday's yard, which waits" {
  set_time_limit(120s)
  tab = take_lease("7")
  wait(1m)
  expect books(tab) == ["Lease 7, day 1", "$30.00", "$15.00"] and tab.is_visible("6 dogs in 1:30")
  expect tab.texts(css(".diary li"))
    == ["At opening poodle, corgi, retriever, sheepdog, dalmatian", "After 0:26 poodle"]
  expect color(tab, point(435, 110)) == white and color(tab, point(660, 320)) == "#f5866b"

  // The first dog would be sitting in the middle of the puddle.
  expect color(tab, point(215, 320)) == "#8db9bd"
}

test "a morning says which parties are brimming" {
  tab = morning_of(lease_on(3, 2000))
  expect books(tab) == ["Lease 7, day 3", "$20.00", "$45.00"] and tab.is_visible("8 dogs in 1:38")
  expect tab.texts(css(".diary li")) == [
    "At opening sheepdog, sheepdog, sheepdog",
    "After 0:32 corgi, dalmatian, retriever, corgi, dalmatian brimming",
  ]
}

test "anything but a number from 1 to 9999 is refused, and starts nothing" {
  tab = open_menu()
  for typed in ["0", "10000", "1.5", "pug", "-7", "1e3", "7 7", "99999999999999999999"] {
    ask_for_lease(tab, typed)
    expect tab.is_visible("Type a whole number from 1 to 9999, or leave it blank.")
    expect books(tab) == [] and lease_text(tab) is none
  }

  number = each("1", "9999")
  ask_for_lease(tab, " {number} ")
  expect books(tab)[0] == "Lease {number}, day 1"
}

test "a lease is kept over a reload, and replacing it asks first" {
  tab = take_lease("7")
  tab.reload()
  ask_for_lease(tab, "8")
  tab.click("Keep it")
  tab.click("Carry on lease 7: day 1, $30.00")
  tab.click("Menu")

  // With no number typed, each is drawn afresh.
  var headings = Set.of(["Lease 7, day 1"].map(heading => Text(heading)))
  for _ in 0..3 {
    ask_for_lease(tab, "")
    tab.click("Replace it")
    headings.add(books(tab)[0])
    tab.click("Menu")
  }

  expect headings.size == 4
}

test "a lease that can't be read is dropped, with a notice" {
  sound = json.encode(lease_on(3, 2000))
  damaged = each(
    sound[..40],
    "\{}",
    sound.replace(`"number":7`, `"number":0`),
    sound.replace(`"till":2000`, `"till":2001`),
    sound.replace(`"x":660`, `"x":9000000000000`),
    sound.replace(`"towel"`, `"kennel"`),
  )
  notice = "Your saved lease couldn't be read, so it has been dropped."
  tab = morning_of(lease_on(3, 2000))
  tab.store(:local, lease_key, damaged)
  expect tab.is_visible(notice) and not tab.has_text(css("main"), "Carry on")

  tab.reload()
  expect not tab.is_visible(notice)
  tab.close()
  open_blank_tab().store(:local, lease_key, damaged)
  again = open_menu()
  expect again.is_visible(notice)
  ask_for_lease(again, "8")
  expect books(again)[0] == "Lease 8, day 1"
}

test "the menu shows saved bests, suggests the first day without a star, and opens any day" {
  tab = open_tab("/")
  expect tab.is_visible("Open up on Monday")
  tab.store(:local, bests_key, `{"best": {"monday": 6000, "tuesday": -120}}`)
  expect tab.texts(css(".days small:last-child"))
    == ["Best $60.00", "Best −$1.20", "11 dogs", "15 dogs", "17 dogs"]
  expect tab.count(css(".earned")) == 2 and tab.is_visible("Open up on Tuesday")
  choose_weekday(tab, "Friday")
  expect scores(tab) == ["2:15", "0 of 17", "$0.00", "$0.00"]

  // A day that's abandoned sets no record.
  quit_to_menu(tab)
  expect tab.is_visible("17 dogs")
}
