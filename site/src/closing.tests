// Whole days, and what's shown at their end.
import test_tabs { BrowserTab, css, open_blank_tab, open_tab, wait }
import ./picture/brush { alarm_red, gold }
import ./rules/geometry { point }
import ./rules/plan { gate }
import ./steps/monday { puddle, towel, tub, wash }
import ./steps/player { carry, clock, color, drag, neglect, open_weekday, scores }
import ./steps/saves { bests_key }

with test_tabs

fn play_monday() -> BrowserTab {
  tab = send_every_dog_home()
  wait(1s)
  tab
}

// Pickle is forgotten in the tub, and splashes Moose in the next one.
fn send_every_dog_home() -> BrowserTab {
  tab = open_weekday("Monday")
  wash(tab, puddle, 5s, 4s)
  wait(4s)
  lower_tub = point(450, 376)
  drag(tab, point(295, 320), lower_tub)
  drag(tab, puddle, tub)
  wait(9.5s)
  for from in [lower_tub, tub] {
    drag(tab, from, if from == tub { point(700, 450) } else { towel })
  }

  wait(2s)
  drag(tab, towel, gate)
  drag(tab, point(700, 450), towel)
  wait(6s)
  drag(tab, towel, gate)
  wait(500ms)
  wash_last_three(tab)
  tab
}

// They are all in the puddle 32.5 seconds into the day.
fn wash_last_three(tab: BrowserTab) {
  drag(tab, point(303, 320), point(100, 560))
  drag(tab, point(242, 395), point(250, 560))
  wash(tab, puddle, 4.1s, 3s)
  wash(tab, point(250, 560), 5.1s, 5s)
  wash(tab, point(100, 560), 6.6s, 9s)
}

test "the bill and the dogs' accounts add up, and the next day starts afresh" {
  set_time_limit(120s)
  tab = play_monday()

  // One dog of each breed pays 6 + 8 + 9 + 11 + 13 + 16, and Waffles waited too long for a tip.
  expect tab.texts(css(".receipt dl > div")) == [
    "Dogs sent home ×6 $63.00",
    "Tips for speed ×5 $10.00",
    "Spotless sheets ×0 $0.00",
    "Water spots ×15 −$3.00",
    "Mud spots ×0 $0.00",
    "Total $70.00",
  ]
  expect tab.count(css(".receipt .earned")) == 2 and tab.is_visible("The next star is at $75.00.")

  tab.click("Dog by dog")
  expect tab.texts(css("tbody tr")) == [
    "Moose 1 1 $15.00 $2.40",
    "Pickle 2 1 $8.00 $0.60",
    "Biscuit 0 0 $11.00 $0.00",
    "Duchess 0 0 $10.00 $0.00",
    "Waffles 0 0 $16.00 $0.00",
    "Gus 0 0 $13.00 $0.00",
  ]
  tab.click("Close")
  tab.click("On to Tuesday")
  expect scores(tab) == ["1:40", "0 of 9", "$0.00", "$0.00"]
}

test "the worst chain is listed with its credits, and replayed at a third of the speed" {
  set_time_limit(120s)
  tab = play_monday()
  expect tab.is_visible("Pickle started it: 3 shakes, and $3.00 of laundry.")
  expect tab.texts(css("#links li")) == [
    "1. Pickle −$0.20 Soaked in the tub",
    "2. Moose −$2.40 Splashed by Pickle (1)",
    "3. Pickle −$0.40 Splashed by Moose (2)",
  ]

  // The slider holds the replay where it's put.
  tab.type("Replay position", "30")
  wait(1s)
  expect tab.value("Replay position") == "30" and tab.texts(css(".current strong")) == ["1. Pickle"]

  // This is the left end of Moose's gauge, once the picture has closed in on the chain.
  gauge = point(316, 302)
  arrow = point(352, 328)  // It points from Pickle to Moose, once that drop has struck.
  expect color(tab, gauge) == gold and color(tab, arrow) != gold
  tab.click("Play the replay")
  wait(4.5s)
  expect color(tab, gauge) == alarm_red and color(tab, arrow) == gold
  expect tab.value("Replay position") == "120" and tab.texts(css(".current strong")) == ["2. Moose"]

  tab.click(css("#links button", showing: "3. Pickle"))
  expect tab.texts(css(".current strong")) == ["3. Pickle"]
  wait(9s)
  expect tab.texts(css(".current strong")) == ["1. Pickle"]
}

// On a neglected Monday the dogs crowd the puddle all day, and the worst chain has 18 shakes.
test "an arrow from below leaves its dog's gauge in full view" {
  set_time_limit(120s)
  tab = open_weekday("Monday")
  neglect(tab)
  tab.type("Replay position", "320")
  wait(200ms)

  // Biscuit has just splashed Gus. These are the right end of his gauge, and the arrow's head.
  rows = List.filled_by(17, n => 244 + n * 3)
  gauge_rows = rows.filter(y => color(tab, point(293, y)) == alarm_red)
  arrow_rows = rows.filter(y => color(tab, point(245, y)) == gold)
  expect gauge_rows.size >= 5 and arrow_rows.size >= 5
  expect not gauge_rows.any(y => arrow_rows.has(y))
}

test "choosing a shake in the list marks it, even if another began in the same tick" {
  set_time_limit(120s)
  tab = open_weekday("Monday")
  neglect(tab)
  for title in tab.texts(css("#links strong")) {
    tab.click(css("#links strong", text: title))
    expect tab.texts(css(".current strong")).has(title)
  }

  tab.click(css("#links strong", text: "4. Moose"))
  expect tab.texts(css(".current strong")) == ["4. Moose", "5. Gus"]
}

test "a day's total is kept over a reload, unless there's a better one" {
  set_time_limit(120s)
  (earlier, best) = each((6999, "Best $70.00"), (7001, "Best $70.01"))
  other_tab = open_blank_tab()
  other_tab.store(:local, bests_key, "\{\"best\": \{\"monday\": {earlier}}}")
  tab = play_monday()
  tab.click("Menu")
  tab.reload()
  expect tab.is_visible(best)
}

test "a day's total is kept if the player leaves as the last dog does" {
  set_time_limit(120s)
  tab = send_every_dog_home()
  tab.hide()
  wait(1m)
  tab.close()
  expect open_tab("/").is_visible("Best $70.00")
}

test "a day without a shake has three stars, and nothing to replay" {
  set_time_limit(120s)
  tab = open_weekday("Monday")
  wash(tab, puddle, 5s, 4s)
  wait(4s)
  drag(tab, puddle, point(100, 560))
  wash(tab, point(295, 320), 3.1s, 1.9s)
  wash(tab, point(100, 560), 5.6s, 7.4s)
  wash_last_three(tab)
  wait(1s)

  // That's $63 of fees, five tips and four spotless sheets.
  expect tab.texts(css(".total")) == ["Total $81.00"] and tab.count(css(".earned")) == 3
  expect tab.is_visible("Not one shake") and tab.count(css("#links")) == 0
}

test "the clock ends a neglected day in the middle of a drag, and unwashed dogs pay nothing" {
  set_time_limit(180s)
  tab = open_weekday("Monday")
  carry(tab, puddle, point(850, 560))
  wait(88s)
  expect clock(tab) == "0:01"
  wait(10s)
  tab.pointer_up()
  lines = tab.texts(css(".receipt dl > div"))
  expect lines[0] == "Dogs sent home ×0 $0.00" and lines[3] == "Water spots ×0 $0.00"
  expect lines[5].starts_with("Total −$") and tab.count(css(".earned")) == 0

  tab.click("Try again")
  wait(1.4s)
  wash(tab, puddle, 5s, 4s)
  expect scores(tab) == ["1:20", "1 of 6", "$11.00", "$0.00"]
}
