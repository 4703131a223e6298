// The replay of a day's worst chain, and its list of shakes.
import test_tabs { css, wait }
import ./picture/brush { alarm_red, gold }
import ./rules/geometry { point }
import ./rules/lease { lease_on }
import ./steps/monday { send_every_dog_home }
import ./steps/player { color, neglect, open_weekday }
import ./steps/tenant { morning_of, open_up }

with test_tabs

test "the worst chain is listed with its credits, and replayed at a third of the speed" {
  set_time_limit(120s)
  tab = send_every_dog_home()
  wait(1s)
  expect tab.is_visible("Pickle started it: 3 shakes, and $3.00 of laundry.")
  expect tab.texts(css("#links li")) == [
    "1. Pickle −$0.20 Soaked in the tub",
    "2. Moose −$2.40 Splashed by Pickle (1)",
    "3. Pickle −$0.40 Splashed by Moose (2)",
  ]

  // The slider holds the replay where it's put.
  tab.type("Replay position", "30")
  wait(1s)
  expect tab.value("Replay position") == "30" and tab.texts(css(".current strong")) == ["1. Pickle"]

  // This is the left end of Moose's gauge, once the picture has closed in on the chain.
  gauge = point(316, 302)
  arrow = point(352, 328)  // It points from Pickle to Moose, once that drop has struck.
  expect color(tab, gauge) == gold and color(tab, arrow) != gold
  tab.click("Play the replay")
  wait(4.5s)
  expect color(tab, gauge) == alarm_red and color(tab, arrow) == gold
  expect tab.value("Replay position") == "120" and tab.texts(css(".current strong")) == ["2. Moose"]

  tab.click(css("#links button", showing: "3. Pickle"))
  expect tab.texts(css(".current strong")) == ["3. Pickle"]
  wait(9s)
  expect tab.texts(css(".current strong")) == ["1. Pickle"]
}

// On a neglected Monday the dogs crowd the puddle all day, and the worst chain has 18 shakes.
test "an arrow from below leaves its dog's gauge in full view" {
  set_time_limit(120s)
  tab = open_weekday("Monday")
  neglect(tab)
  tab.type("Replay position", "320")
  wait(200ms)

  // Biscuit has just splashed Gus. These are the right end of his gauge, and the arrow's head.
  rows = List.filled_by(17, n => 244 + n * 3)
  gauge_rows = rows.filter(y => color(tab, point(293, y)) == alarm_red)
  arrow_rows = rows.filter(y => color(tab, point(245, y)) == gold)
  expect gauge_rows.size >= 5 and arrow_rows.size >= 5
  expect not gauge_rows.any(y => arrow_rows.has(y))
}

test "choosing a shake in the list marks it, even if another began in the same tick" {
  set_time_limit(120s)
  tab = open_weekday("Monday")
  neglect(tab)
  for title in tab.texts(css("#links strong")) {
    tab.click(css("#links strong", text: title))
    expect tab.texts(css(".current strong")).has(title)
  }

  tab.click(css("#links strong", text: "4. Moose"))
  expect tab.texts(css(".current strong")) == ["4. Moose", "5. Gus"]
}

test "the replay begins at its start, whether the bill was waited for or brought by a pause" {
  set_time_limit(180s)
  tab = morning_of(lease_on(3, 2000))
  open_up(tab)
  if each(false, true) {
    neglect(tab, until: :lease_counted)
    tab.click("Pause")
  } else {
    neglect(tab)
  }

  expect tab.value("Replay position") == "0"
  expect tab.is_visible("Duchess started it: 19 shakes, and $30.80 of laundry.")
  expect tab.texts(css("#links li"))[..3] == [
    "1. Duchess −$1.20 Soaked in the puddle",
    "2. Biscuit −$1.20 Splashed by Duchess (1)",
    "3. Noodle −$2.00 Splashed by Biscuit (2)",
  ]
}
