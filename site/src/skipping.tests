// The button and the key that skip ahead. rules/skip.tests has the exact ticks and gauges.
import test_tabs { BrowserTab, css, wait }
import ./picture/brush { alarm_red }
import ./rules/geometry { point }
import ./rules/plan { door, gate }
import ./steps/monday { puddle, towel, tub }
import ./steps/player {
  advice_shown, carry, clock, color, day_captions, drag, foot_of_bill, grow, neglect, open_weekday,
  press_keys, scores,
}
import ./steps/tenant { books, carry_on, take_lease }

with test_tabs

const button = "Skip ahead"

// Half a second in, the corgi is still on his way to the puddle.
const trotting_corgi = point(154, 320)

fn does_nothing(tab: BrowserTab) -> Bool {
  before = clock(tab)
  tab.press("f")
  tab.is_disabled(button) and clock(tab) == before
}

test "F skips a soak and a towel, and the button skips to each of the next two dogs" {
  tab = open_weekday("Monday", time: 500ms)
  drag(tab, trotting_corgi, tub)
  tab.press("f")
  expect clock(tab) == "1:25" and advice_shown(tab).starts_with("Biscuit is clean. Out of the tub")
  drag(tab, tub, towel)
  tab.press("f")
  expect clock(tab) == "1:22" and advice_shown(tab) == "Biscuit is clean and dry. Off to the gate!"
  drag(tab, towel, gate)
  expect scores(tab) == ["1:22", "1 of 6", "$11.00", "$0.00"]

  tab.click(button)
  expect clock(tab) == "1:18" and advice_shown(tab) == "Moose is muddy. Drag Moose to a tub."
  tab.click(button)
  wait(400ms)
  expect clock(tab) == "1:18"
  wait(100ms)
  expect clock(tab) == "1:17"
  wait(500ms)
  expect clock(tab) == "1:17"
}

test "three skips bring three dogs, and the first one's tip runs out" {
  tab = open_weekday("Monday", time: 500ms)
  drag(tab, trotting_corgi, point(100, 560))
  for nth, time in ["1:18", "1:18", "1:00"] {
    tab.press("f")
    expect clock(tab) == time
    drag(tab, door, point(200 + nth * 100, 440))
  }

  drag(tab, point(100, 560), tub)
  while not advice_shown(tab).starts_with("Biscuit is clean") { tab.press("f") }
  drag(tab, tub, towel)
  tab.press("f")
  drag(tab, towel, gate)
  expect scores(tab)[1..3] == ["1 of 6", "$9.00"]
}

test "a soak's skip ends as the next dog comes in" {
  tab = open_weekday("Monday", time: 500ms)
  drag(tab, trotting_corgi, point(100, 560))
  wait(9.5s)
  drag(tab, point(100, 560), tub)
  expect clock(tab) == "1:20"
  tab.press("f")
  expect clock(tab) == "1:18" and advice_shown(tab) == "Moose is muddy. Drag Moose to a tub."
}

// Skips to each dog, which comes in at the next of `times`, and parks them in a row on the grass.
fn park_each_newcomer(tab: BrowserTab, times: [Str]) {
  for nth, time in times {
    tab.press("f")
    expect clock(tab) == time
    drag(tab, door, point(100 + nth * 110, 440))
  }
}

test "a lease's day can't be thrown away, and one that's skipped to its end counts at once" {
  set_time_limit(180s)
  tab = take_lease("7")
  tab.press("f")
  expect books(tab) == ["Lease 7, day 1", "$30.00", "$15.00"]
  tab.click("Open up")
  park_each_newcomer(tab, ["1:30", "1:30", "1:29", "1:29", "1:28", "1:04"])
  expect does_nothing(tab)
  tab.resize(320, 320)
  wait(62s)
  drag(tab, point(210, 440), tub)
  expect clock(tab) == "0:02"
  tab.press("f")
  expect clock(tab) == "0:00" and does_nothing(tab)
  if each(false, true) {
    wait(1s)
    tab.press("f")
    expect foot_of_bill(tab) == ["Total $8.00", "Rent, paid −$15.00", "Till $23.00"]
  }

  tab.reload()
  tab.press("f")
  carry_on(tab)
  expect books(tab) == ["Lease 7, day 2", "$23.00", "$30.00"]
}

test "a weekday that's skipped to its end has its best saved before the bill shows" {
  set_time_limit(180s)
  tab = open_weekday("Monday", time: 0s)
  park_each_newcomer(tab, ["1:30", "1:18", "1:18", "1:00", "1:00", "0:59"])
  tab.resize(320, 320)
  wait(57s)
  drag(tab, point(100, 440), tub)
  expect clock(tab) == "0:02"
  tab.press("f")
  expect clock(tab) == "0:00" and foot_of_bill(tab) == []
  tab.reload()
  expect day_captions(tab)[0] == "Best $8.00"
}

test "nothing is skipped with a dog in hand, in a pause, or in too small a window" {
  tab = open_weekday("Monday", time: 500ms)
  expect tab.is_enabled(button)
  carry(tab, trotting_corgi, point(100, 560))
  expect does_nothing(tab)
  tab.pointer_up()

  tab.press("p")
  expect does_nothing(tab) and tab.texts(css("dialog dt")).has("Skip ahead")
  tab.click("Carry on")

  tab.resize(320, 240)
  wait(100ms)
  expect does_nothing(tab)
  grow(tab)
  tab.click(button)
  expect clock(tab) == "1:18"
}

test "holding F down is one press, and so is holding Enter on the button" {
  tab = open_weekday("Monday", time: 500ms)
  drag(tab, trotting_corgi, point(100, 560))
  key = each("f", "enter")
  if key == "enter" { tab.focus(button) }
  tab.key_down(key)
  for _ in 0..5 { tab.key_repeat(key) }
  tab.key_up(key)
  expect clock(tab) == "1:18" and tab.is_enabled(button)
}

test "the dog that's chosen by key stays chosen" {
  tab = open_weekday("Monday", time: 500ms)
  tab.press("n")
  tab.press("s")
  tab.click(button)
  press_keys(tab, "s f s")
  expect scores(tab) == ["1:22", "1 of 6", "$11.00", "$0.00"]
}

test "however often F is pressed, a red ring shows for over a second before a sheet is wet" {
  tab = open_weekday("Monday", time: 500ms)
  drag(tab, trotting_corgi, tub)
  for _ in 0..2 { tab.press("f") }
  for _ in 0..14 {
    expect does_nothing(tab) and scores(tab)[3] == "$0.00"
    wait(100ms)
    expect color(tab, point(tub.x + 3, tub.y - 41)) == alarm_red
  }

  wait(200ms)
  tab.press("f")
  expect scores(tab) == ["1:18", "0 of 6", "$0.00", "−$0.80"]
}

// The bill and the replay's list, once the corgi has been left in a tub and the rest in the puddle.
fn end_of_monday(is_skipping: Bool) -> List<Text> {
  tab = open_weekday("Monday")
  drag(tab, puddle, tub)
  tab.resize(320, 320)
  if is_skipping {
    while foot_of_bill(tab) == [] {
      tab.press("f")
      wait(2s)
    }
  } else {
    neglect(tab)
  }

  lines = tab.texts(css(".receipt dl > div, #links li"))
  tab.close()
  lines
}

test "a day that's skipped through has the same bill and replay as one that's waited through" {
  set_time_limit(180s)
  waited = end_of_monday(false)
  expect waited.size > 7 and end_of_monday(true) == waited
}

test "on a phone, the button is in view beside Pause, and a tap on it skips" {
  (width, height) = each((390, 800), (320, 560), (568, 320))
  tab = open_weekday("Wednesday", time: 600ms, width: width, height: height)
  (box, pause) = (tab.bounding_box(button), tab.bounding_box("Pause"))
  expect 0.0 <= box.x and box.x + box.width <= pause.x and pause.x + pause.width <= F64(width)
  expect 0.0 <= box.y == pause.y and box.y + box.height <= F64(height)
  expect not tab.overflows_horizontally(css("html")) and clock(tab) == "1:50"

  // The retriever came in brimming, and passes its limit in the puddle.
  tab.tap(button)
  expect clock(tab) == "1:42" and advice_shown(tab).starts_with("Biscuit is about to shake!")
}
