// The bill at the end of a weekday.
import test_tabs { css, wait }
import ./rules/geometry { point }
import ./steps/monday { puddle, send_every_dog_home, wash, wash_last_three }
import ./steps/player { carry, clock, drag, foot_of_bill, neglect, open_weekday, scores }

with test_tabs

test "the bill and the dogs' accounts add up, and the next day starts afresh" {
  set_time_limit(120s)
  tab = send_every_dog_home()
  wait(1s)

  // One dog of each breed pays 6 + 8 + 9 + 11 + 13 + 16, and Waffles waited too long for a tip.
  expect tab.texts(css(".receipt dl > div")) == [
    "Dogs sent home ×6 $63.00",
    "Tips for speed ×5 $10.00",
    "Spotless sheets ×0 $0.00",
    "Water spots ×15 −$3.00",
    "Mud spots ×0 $0.00",
    "Total $70.00",
  ]
  expect tab.count(css(".receipt .earned")) == 2 and tab.is_visible("The next star is at $75.00.")

  tab.click("Dog by dog")
  expect tab.texts(css("tbody tr")) == [
    "Moose 1 1 $15.00 $2.40",
    "Pickle 2 1 $8.00 $0.60",
    "Biscuit 0 0 $11.00 $0.00",
    "Duchess 0 0 $10.00 $0.00",
    "Waffles 0 0 $16.00 $0.00",
    "Gus 0 0 $13.00 $0.00",
  ]
  tab.click("Close")
  tab.click("On to Tuesday")
  expect scores(tab) == ["1:40", "0 of 9", "$0.00", "$0.00"]
}

test "a day without a shake has three stars, and nothing to replay" {
  set_time_limit(120s)
  tab = open_weekday("Monday")
  wash(tab, puddle, 5s, 4s)
  wait(4s)
  drag(tab, puddle, point(100, 560))
  wash(tab, point(295, 320), 3.1s, 1.9s)
  wash(tab, point(100, 560), 5.6s, 7.4s)
  wash_last_three(tab)
  wait(1s)

  // That's $63 of fees, five tips and four spotless sheets.
  expect tab.texts(css(".total")) == ["Total $81.00"] and tab.count(css(".earned")) == 3
  expect tab.is_visible("Not one shake") and tab.count(css("#links")) == 0
}

test "the clock ends a neglected day in the middle of a drag, and unwashed dogs pay nothing" {
  set_time_limit(180s)
  tab = open_weekday("Monday")
  carry(tab, puddle, point(850, 560))
  wait(88s)
  expect clock(tab) == "0:01"
  wait(10s)
  tab.pointer_up()
  lines = tab.texts(css(".receipt dl > div"))
  expect lines[0] == "Dogs sent home ×0 $0.00" and lines[3] == "Water spots ×0 $0.00"
  expect lines[5].starts_with("Total −$") and tab.count(css(".earned")) == 0

  tab.click("Try again")
  wait(1.4s)
  wash(tab, puddle, 5s, 4s)
  expect scores(tab) == ["1:20", "1 of 6", "$11.00", "$0.00"]
}

test "a neglected Friday has a long chain, and its bill leads on to no other day" {
  set_time_limit(480s)
  tab = open_weekday("Friday", width: 320, height: 320)
  neglect(tab)
  expect foot_of_bill(tab) == ["Total −$253.20", "The next star is at $90.00."]
  expect tab.is_visible("Biscuit started it: 249 shakes, and $138.80 of laundry.")
  expect tab.texts(css(".actions button")) == ["Try again", "Dog by dog", "Menu"]
}
