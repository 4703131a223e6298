import test_tabs { BrowserTab, becomes_true, css, open_tab, wait }
import ./picture/brush { alarm_red, gold, ink, water_blue, white }
import ./rules/geometry { point }
import ./rules/plan { gate }
import ./steps/monday { is_biscuit_at, puddle, towel, tub, wash }
import ./steps/player {
  advice_shown, carry, choose_weekday, clock, color, drag, grow, is_dark, is_paused, on_canvas,
  open_weekday, point_to, press_keys, quit_to_menu, scores, start_over,
}
import ./steps/saves { bests_key }

with test_tabs

test "the yard is drawn, with a white sheet where the plan has one" {
  tab = open_weekday("Monday")
  expect color(tab, point(435, 110)) == white
  expect scores(tab) == ["1:29", "0 of 6", "$0.00", "$0.00"]
}

test "a dog that's dragged from tub to towel to gate pays its fee and a tip" {
  tab = open_weekday("Monday")
  wash(tab, puddle, 5s, 4s)
  expect scores(tab) == ["1:20", "1 of 6", "$11.00", "$0.00"]
}

test "the gate turns away a muddy dog" {
  tab = open_weekday("Monday")
  drag(tab, puddle, gate)
  expect scores(tab)[1] == "0 of 6"
}

test "a dog that's left in the tub shows a red ring for over a second before it wets a sheet" {
  tab = open_weekday("Monday")
  drag(tab, puddle, tub)
  ring = point(tub.x + 3, tub.y - 41)
  wait(6s)
  expect color(tab, ring) != alarm_red
  while color(tab, ring) != alarm_red { wait(100ms) }
  wait(1.3s)
  expect color(tab, ring) == alarm_red and scores(tab)[3] == "$0.00"
  wait(1.5s)
  expect color(tab, ring) != alarm_red and scores(tab)[3] != "$0.00"
}

test "the ring closes round a dog that's winding up, wherever it is" {
  set_time_limit(120s)
  (at, is_held, width) = each(
    (puddle, false, 900),
    (towel, false, 900),
    (point(800, 520), true, 900),
    (point(800, 520), false, 390),
  )
  tab = open_weekday("Monday", width: width)
  wait(8s)
  expect becomes_true(3s, () => advice_shown(tab).contains("about to shake"))
  carry(tab, puddle, at)
  if not is_held { tab.pointer_up() }

  // The ring runs clockwise from the top of the screen, so it gets to the right before the left.
  (dx, dy) = if width == 390 { (0, 41) } else { (41, 0) }
  sides = [point(at.x + dx, at.y + dy), point(at.x - dx, at.y - dy)]
  wait(100ms)
  expect sides.map(side => color(tab, side)) == [white, white]
  wait(500ms)
  expect sides.map(side => color(tab, side)) == [alarm_red, white]
  wait(700ms)
  expect sides.map(side => color(tab, side)) == [alarm_red, alarm_red]
}

test "a wind-up lasts for 15 frames, even if the page stalls for a second before each" {
  tab = open_weekday("Monday")
  drag(tab, puddle, tub)
  ring = point(tub.x, tub.y - 41)
  wait(6s)
  while color(tab, ring) != alarm_red { wait(100ms) }
  tab.set_frame_rate(1)

  // Each wait also ends with a frame.
  wait(13s)
  expect color(tab, ring) == alarm_red
  wait(1s)
  expect color(tab, ring) != alarm_red
}

test "leaving the tab in the middle of a drag puts the dog down and stops the clock" {
  tab = open_weekday("Monday")
  carry(tab, puddle, point(200, 520))
  tab.hide()
  tab.show()
  wait(5s)
  tab.pointer_up()
  tab.click("Carry on")
  expect clock(tab) == "1:29"
  point_to(tab, point(760, 500))
  expect is_biscuit_at(tab, point(200, 520)) and not is_biscuit_at(tab, point(760, 500))
  drag(tab, point(200, 520), point(760, 500))
  expect is_biscuit_at(tab, point(760, 500))
}

test "starting over clears the day" {
  tab = open_weekday("Monday")
  wash(tab, puddle, 5s, 4s)
  start_over(tab)
  expect scores(tab) == ["1:30", "0 of 6", "$0.00", "$0.00"]
}

test "on a phone, a wash survives a second finger and an interrupted touch" {
  tab = open_weekday("Monday", width: 390, height: 800)
  for (from, to) in [(puddle, tub), (tub, towel), (towel, gate)] {
    (start, end) = (on_canvas(tab, from), on_canvas(tab, to))
    tab.finger_down(css("canvas"), start.0, start.1)
    tab.finger_down(css("canvas"), start.0, start.1, finger: 2)
    tab.finger_up(finger: 2)
    tab.finger_move(css("canvas"), end.0, end.1)
    if to == towel { tab.cancel_touch() } else { tab.finger_up() }
    wait(4.7s)
  }

  expect scores(tab)[1] == "1 of 6" and not tab.overflows_horizontally(css("html"))
}

test "the advice leads a new player through a whole wash" {
  tab = open_weekday("Monday")
  for (before, from, during, to) in [
    ("Biscuit is muddy. Drag Biscuit to a tub.", puddle, "Put Biscuit in a tub.", tub),
    (
      "Biscuit is clean. Out of the tub, before that coat overflows!",
      tub,
      "Put Biscuit on a towel.",
      towel,
    ),
    ("Biscuit is clean and dry. Off to the gate!", towel, "Take Biscuit to the gate.", gate),
  ] {
    expect advice_shown(tab) == before
    carry(tab, from, to)
    expect advice_shown(tab) == during
    tab.pointer_up()
    wait(5s)
  }
}

test "the forecast marks the sheets once for each drop that's then charged for" {
  tab = open_weekday("Monday")
  drag(tab, puddle, tub)
  wait(200ms)
  var marks = 0, was_red = false
  for x in 388..512 by 3 {
    is_red = color(tab, point(x, 157)) == alarm_red
    if is_red and not was_red { marks += 1 }
    was_red = is_red
  }

  // Three are on the sheet above the tub, and a fourth is on the side of the next one.
  expect marks == 3 and color(tab, point(614, 166)) == alarm_red
  wait(10s)
  expect scores(tab)[3] == "−$0.80"
}

test "a shake's drops are seen to fly outward, and to stain the sheet where they land" {
  tab = open_weekday("Monday")
  drag(tab, puddle, tub)
  point_to(tab, point(100, 560))
  wait(6s)
  expect becomes_true(3s, () => advice_shown(tab).contains("about to shake"))
  stain = point(435, 152)
  expect color(tab, stain) == white

  // The first drop flies due east, and a fifth of a second takes it over half of the way.
  path = List.filled_by(40, n => point(500 + n * 5, tub.y))
  wait(1.7s)
  seen = path.filter(at => color(tab, at) == water_blue)
  expect seen.size > 0 and seen.all(at => 600 <= at.x <= 630)
  wait(1s)
  expect seen.all(at => color(tab, at) != water_blue) and color(tab, stain) != white
}

test "the menu shows saved bests, suggests the first day without a star, and opens any day" {
  tab = open_tab("/")
  expect tab.is_visible("Open up on Monday")
  tab.store(:local, bests_key, `{"best": {"monday": 6000, "tuesday": -120}}`)
  expect tab.texts(css(".days small:last-child"))
    == ["Best $60.00", "Best −$1.20", "11 dogs", "15 dogs", "17 dogs"]
  expect tab.count(css(".earned")) == 2 and tab.is_visible("Open up on Tuesday")
  choose_weekday(tab, "Friday")
  expect scores(tab) == ["2:15", "0 of 17", "$0.00", "$0.00"]

  // A day that's abandoned sets no record.
  quit_to_menu(tab)
  expect tab.is_visible("17 dogs")
}

test "a dog can be washed by the keys alone, and pressing one twice does no harm" {
  tab = open_weekday("Monday")
  tab.press("n")
  for pause in [5s, 4s, 0s] {
    for _ in 0..2 { tab.press("s") }
    wait(pause)
  }

  expect scores(tab) == ["1:20", "1 of 6", "$11.00", "$0.00"]
  tab.press("p")
  expect is_paused(tab)
  tab.press("escape")
  expect not is_paused(tab)
}

test "a held arrow carries a dog down the screen, whichever way up the yard is" {
  (width, end) = each((900, point(215, 440)), (390, point(335, 320)))
  tab = open_weekday("Monday", width: width)
  tab.press("n")
  tab.key_down("down")
  for _ in 0..2 { tab.key_repeat("down") }
  tab.key_up("down")
  tab.press("d")
  expect is_biscuit_at(tab, end)
}

test "a dog that was chosen by key is forgotten when the day starts over" {
  tab = open_weekday("Monday")
  wait(12s)
  press_keys(tab, "n n p")
  tab.click("Start over")
  press_keys(tab, "s left")
  wait(1.2s)
  expect is_biscuit_at(tab, puddle)

  // It was Moose, who now comes in again.
  wait(12s)
  tab.press("left")
  expect advice_shown(tab) == "Biscuit is muddy. Drag Biscuit to a tub."
}

type Habit = idle | choose | carry_by_key | drag_by_mouse

test "the controls start afresh each day, whatever they were doing the day before" {
  set_time_limit(120s)
  tab = open_weekday("Tuesday")
  match each(Habit.all) {
    :idle => {}
    :choose => for _ in 0..each(1..=3) { tab.press("n") }
    :carry_by_key => press_keys(tab, "n left")
    :drag_by_mouse => carry(tab, puddle, point(800, 520))
  }

  tab.press("p")
  tab.press_in("Start over", "enter")
  wait(1.4s)

  // The first dog is picked up, and doesn't follow the pointer to the gate.
  press_keys(tab, "n down")
  point_to(tab, gate)
  expect advice_shown(tab) == "Put Biscuit in a tub."
}

test "the sound stays off after a reload" {
  tab = open_weekday("Monday")
  tab.click("Mute")
  tab.reload()
  tab.click("Open up on Monday")
  tab.click("Unmute")
  expect tab.is_visible("Mute")
}

test "a gauge fills in blue, turns gold near the limit and red past it" {
  tab = open_weekday("Monday")
  (left, right) = (point(puddle.x - 25, puddle.y + 33), point(puddle.x + 26, puddle.y + 33))
  expect color(tab, left) == "#8fd3fa" and color(tab, right) == white
  wait(2.5s)
  expect color(tab, left) == gold and color(tab, right) == white
  wait(7.5s)
  expect color(tab, left) == alarm_red and color(tab, right) == alarm_red
}

// A test can't read the figures, so what they say is a claim of draw_gauge.
test "a gauge's figures stand out from its bar, before the limit and past it" {
  tab = open_weekday("Monday", width: 390, height: 800)
  across = List.filled_by(37, n => point(puddle.x + 34, puddle.y - 18 + n))
  expect across.any(at => color(tab, at) == ink)
  wait(10s)
  colors = across.map(at => color(tab, at))
  expect colors.has(alarm_red) and colors.has(white)
}

test "a dog that's held over another doesn't hide its gauge" {
  tab = open_weekday("Monday")
  wait(19s)
  carry(tab, point(294, 334), point(puddle.x, puddle.y - 6))
  expect becomes_true(3s, () => advice_shown(tab).contains("Biscuit is about to shake"))

  // Biscuit's gauge is red, and Moose's is gold. The ring has yet to come this far round.
  colors = List.filled_by(15, n => color(tab, point(puddle.x - 23, puddle.y + 5 + n * 4)))
  expect colors.has(alarm_red) and colors.has(gold)
}

test "the dog that's drawn on top is the held one, though it came in first" {
  tab = open_weekday("Monday")
  wait(14s)
  moose = point(294, 334)
  expect not is_biscuit_at(tab, moose)
  carry(tab, puddle, moose)
  expect is_biscuit_at(tab, moose)
}

test "a ring that has just begun doesn't hide one that's further round" {
  tab = open_weekday("Monday")
  wait(20.4s)
  side = point(puddle.x + 40, puddle.y)
  expect color(tab, side) == alarm_red

  // Pickle passed its limit 25 ticks after Biscuit.
  carry(tab, point(228, 391), puddle)
  wait(100ms)
  expect color(tab, side) == alarm_red
}

// How many points along a row of the yard have a color.
fn count_along(tab: BrowserTab, left: Int, right: Int, y: Int, wanted: Str) -> Int {
  List
    .filled_by((right - left) / 3, n => point(left + n * 3, y))
    .count(at => color(tab, at) == wanted)
}

// Which of these rows of the yard cross the outline of some words, near a column.
fn inked_rows(tab: BrowserTab, x: Int, rows: [Int]) -> List<Int> {
  rows.filter(
    y => List.filled_by(12, n => point(x - 18 + n * 3, y)).count(at => is_dark(tab, at)) >= 3
  )
}

test "the dog that the advice names shows its name, and just once when it's pointed at" {
  set_time_limit(120s)
  tab = open_weekday("Monday")
  expect advice_shown(tab) == "Biscuit is muddy. Drag Biscuit to a tub."
  rows = [218, 240, 262]
  expect inked_rows(tab, puddle.x, rows) == [262]
  point_to(tab, puddle)
  wait(100ms)
  expect inked_rows(tab, puddle.x, rows) == [262]

  // In the tub he needs no advice.
  drag(tab, puddle, tub)
  point_to(tab, gate)
  wait(100ms)
  expect not advice_shown(tab).contains("Biscuit") and inked_rows(tab, tub.x, [212]) == []
  wait(5s)
  expect advice_shown(tab).contains("Biscuit") and inked_rows(tab, tub.x, [212]) == [212]
}

test "a price tag's minus sign is one light bar, with only dark above and below it" {
  tab = open_weekday("Monday")
  drag(tab, puddle, tub)
  wait(200ms)
  light_rows = List.filled_by(18, n => 203 + n).filter(y => not is_dark(tab, point(460, y)))
  expect light_rows.size > 0 and light_rows.all(y => 209 <= y <= 214)
}

test "of four dogs that wind up at once, the advice's has its name beside it" {
  set_time_limit(120s)

  // A small window makes the wait cheaper.
  tab = open_weekday("Monday", time: 53s, width: 320, height: 320)
  grow(tab)
  expect clock(tab) == "0:37" and advice_shown(tab).contains("Moose is about to shake!")
  expect inked_rows(tab, 317, [265]) == [265]

  // This is the end of Gus's gauge, which is where the name would otherwise begin.
  expect color(tab, point(254, 277)) == alarm_red
}

test "the count of a chain steps aside for a ring, and for a gauge" {
  set_time_limit(120s)
  tab = open_weekday("Monday", time: 85.7s, width: 320, height: 320)
  grow(tab)

  // Waffles's ring is where "Chain ×6" would begin, and his gauge is where "Chain ×8" would be.
  expect color(tab, point(190, 259)) == alarm_red and color(tab, point(118, 321)) == alarm_red
  expect count_along(tab, 200, 300, 237, gold) >= 4 and count_along(tab, 70, 170, 372, gold) >= 4
}

test "the umbrella can be dragged, even after a day without one was abandoned" {
  tab = open_weekday("Monday")
  quit_to_menu(tab)
  choose_weekday(tab, "Tuesday")
  drag(tab, point(450, 470), point(820, 520))
  wait(200ms)
  expect color(tab, point(820, 520)) == gold and color(tab, point(450, 470)) != gold
}

test "the umbrella gets a name tag when it's chosen by key" {
  tab = open_weekday("Tuesday", time: 200ms)
  above = List.filled_by(12, n => point(420 + n * 5, 399))
  for is_chosen in [false, true] {
    tab.press("n")
    wait(100ms)
    expect above.any(at => color(tab, at) == ink) == is_chosen
  }
}

test "the keys can carry the umbrella past Thursday's tubs" {
  tab = open_weekday("Thursday", time: 200ms)
  for _ in 0..2 { tab.press("n") }
  for _ in 0..15 { tab.press("right") }
  wait(200ms)

  // It has purple panels, and ends up on one side of the gate or the other.
  expect List.filled_by(24, n => point(875, 170 + n * 13)).any(at => color(tab, at) == "#7a5cd6")
}

test "random clicks and keys don't break the page" {
  set_time_limit(120s)
  open_weekday("Monday").run_random_steps(40)
}
