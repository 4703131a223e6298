// What the canvas shows during a day, read back a pixel at a time.
import test_tabs { BrowserTab, becomes_true, wait }
import ./picture/brush { alarm_red, gold, ink, water_blue, white }
import ./rules/geometry { point }
import ./rules/plan { gate }
import ./steps/monday { is_biscuit_at, puddle, towel, tub }
import ./steps/player {
  advice_shown, carry, clock, color, drag, grow, is_dark, open_weekday, point_to, scores,
}

with test_tabs

test "the yard is drawn, with a white sheet where the plan has one" {
  tab = open_weekday("Monday")
  expect color(tab, point(435, 110)) == white
  expect scores(tab) == ["1:29", "0 of 6", "$0.00", "$0.00"]
}

test "a dog that's left in the tub shows a red ring for over a second before it wets a sheet" {
  tab = open_weekday("Monday")
  drag(tab, puddle, tub)
  ring = point(tub.x + 3, tub.y - 41)
  wait(6s)
  expect color(tab, ring) != alarm_red
  while color(tab, ring) != alarm_red { wait(100ms) }
  wait(1.3s)
  expect color(tab, ring) == alarm_red and scores(tab)[3] == "$0.00"
  wait(1.5s)
  expect color(tab, ring) != alarm_red and scores(tab)[3] != "$0.00"
}

test "the ring closes round a dog that's winding up, wherever it is" {
  set_time_limit(120s)
  (at, is_held, width) = each(
    (puddle, false, 900),
    (towel, false, 900),
    (point(800, 520), true, 900),
    (point(800, 520), false, 390),
  )
  tab = open_weekday("Monday", width: width)
  wait(8s)
  expect becomes_true(3s, () => advice_shown(tab).contains("about to shake"))
  carry(tab, puddle, at)
  if not is_held { tab.pointer_up() }

  // The ring runs clockwise from the top of the screen, so it gets to the right before the left.
  (dx, dy) = if width == 390 { (0, 41) } else { (41, 0) }
  sides = [point(at.x + dx, at.y + dy), point(at.x - dx, at.y - dy)]
  wait(100ms)
  expect sides.map(side => color(tab, side)) == [white, white]
  wait(500ms)
  expect sides.map(side => color(tab, side)) == [alarm_red, white]
  wait(700ms)
  expect sides.map(side => color(tab, side)) == [alarm_red, alarm_red]
}

test "a wind-up lasts for 15 frames, even if the page stalls for a second before each" {
  tab = open_weekday("Monday")
  drag(tab, puddle, tub)
  ring = point(tub.x, tub.y - 41)
  wait(6s)
  while color(tab, ring) != alarm_red { wait(100ms) }
  tab.set_frame_rate(1)

  // Each wait also ends with a frame.
  wait(13s)
  expect color(tab, ring) == alarm_red
  wait(1s)
  expect color(tab, ring) != alarm_red
}

test "the forecast marks the sheets once for each drop that's then charged for" {
  tab = open_weekday("Monday")
  drag(tab, puddle, tub)
  wait(200ms)
  var marks = 0, was_red = false
  for x in 388..512 by 3 {
    is_red = color(tab, point(x, 157)) == alarm_red
    if is_red and not was_red { marks += 1 }
    was_red = is_red
  }

  // Three are on the sheet above the tub, and a fourth is on the side of the next one.
  expect marks == 3 and color(tab, point(614, 166)) == alarm_red
  wait(10s)
  expect scores(tab)[3] == "−$0.80"
}

test "a shake's drops are seen to fly outward, and to stain the sheet where they land" {
  tab = open_weekday("Monday")
  drag(tab, puddle, tub)
  point_to(tab, point(100, 560))
  wait(6s)
  expect becomes_true(3s, () => advice_shown(tab).contains("about to shake"))
  stain = point(435, 152)
  expect color(tab, stain) == white

  // The first drop flies due east, and a fifth of a second takes it over half of the way.
  path = List.filled_by(40, n => point(500 + n * 5, tub.y))
  wait(1.7s)
  seen = path.filter(at => color(tab, at) == water_blue)
  expect seen.size > 0 and seen.all(at => 600 <= at.x <= 630)
  wait(1s)
  expect seen.all(at => color(tab, at) != water_blue) and color(tab, stain) != white
}

test "a gauge fills in blue, turns gold near the limit and red past it" {
  tab = open_weekday("Monday")
  (left, right) = (point(puddle.x - 25, puddle.y + 33), point(puddle.x + 26, puddle.y + 33))
  expect color(tab, left) == "#8fd3fa" and color(tab, right) == white
  wait(2.5s)
  expect color(tab, left) == gold and color(tab, right) == white
  wait(7.5s)
  expect color(tab, left) == alarm_red and color(tab, right) == alarm_red
}

// A test can't read the figures, so what they say is a claim of draw_gauge.
test "a gauge's figures stand out from its bar, before the limit and past it" {
  tab = open_weekday("Monday", width: 390, height: 800)
  across = List.filled_by(37, n => point(puddle.x + 34, puddle.y - 18 + n))
  expect across.any(at => color(tab, at) == ink)
  wait(10s)
  colors = across.map(at => color(tab, at))
  expect colors.has(alarm_red) and colors.has(white)
}

test "a dog that's held over another doesn't hide its gauge" {
  tab = open_weekday("Monday")
  wait(19s)
  carry(tab, point(294, 334), point(puddle.x, puddle.y - 6))
  expect becomes_true(3s, () => advice_shown(tab).contains("Biscuit is about to shake"))

  // Biscuit's gauge is red, and Moose's is gold. The ring has yet to come this far round.
  colors = List.filled_by(15, n => color(tab, point(puddle.x - 23, puddle.y + 5 + n * 4)))
  expect colors.has(alarm_red) and colors.has(gold)
}

test "the dog that's drawn on top is the held one, though it came in first" {
  tab = open_weekday("Monday")
  wait(14s)
  moose = point(294, 334)
  expect not is_biscuit_at(tab, moose)
  carry(tab, puddle, moose)
  expect is_biscuit_at(tab, moose)
}

test "a ring that has just begun doesn't hide one that's further round" {
  tab = open_weekday("Monday")
  wait(20.4s)
  side = point(puddle.x + 40, puddle.y)
  expect color(tab, side) == alarm_red

  // Pickle passed its limit 25 ticks after Biscuit.
  carry(tab, point(228, 391), puddle)
  wait(100ms)
  expect color(tab, side) == alarm_red
}

// How many points along a row of the yard have a color.
fn count_along(tab: BrowserTab, left: Int, right: Int, y: Int, wanted: Str) -> Int {
  List
    .filled_by((right - left) / 3, n => point(left + n * 3, y))
    .count(at => color(tab, at) == wanted)
}

// Which of these rows of the yard cross the outline of some words, near a column.
fn inked_rows(tab: BrowserTab, x: Int, rows: [Int]) -> List<Int> {
  rows.filter(
    y => List.filled_by(12, n => point(x - 18 + n * 3, y)).count(at => is_dark(tab, at)) >= 3
  )
}

test "the dog that the advice names shows its name, and just once when it's pointed at" {
  set_time_limit(120s)
  tab = open_weekday("Monday")
  expect advice_shown(tab) == "Biscuit is muddy. Drag Biscuit to a tub."
  rows = [218, 240, 262]
  expect inked_rows(tab, puddle.x, rows) == [262]
  point_to(tab, puddle)
  wait(100ms)
  expect inked_rows(tab, puddle.x, rows) == [262]

  // In the tub he needs no advice.
  drag(tab, puddle, tub)
  point_to(tab, gate)
  wait(100ms)
  expect not advice_shown(tab).contains("Biscuit") and inked_rows(tab, tub.x, [212]) == []
  wait(5s)
  expect advice_shown(tab).contains("Biscuit") and inked_rows(tab, tub.x, [212]) == [212]
}

test "a price tag's minus sign is one light bar, with only dark above and below it" {
  tab = open_weekday("Monday")
  drag(tab, puddle, tub)
  wait(200ms)
  light_rows = List.filled_by(18, n => 203 + n).filter(y => not is_dark(tab, point(460, y)))
  expect light_rows.size > 0 and light_rows.all(y => 209 <= y <= 214)
}

test "of four dogs that wind up at once, the advice's has its name beside it" {
  set_time_limit(120s)

  // A small window makes the wait cheaper.
  tab = open_weekday("Monday", time: 53s, width: 320, height: 320)
  grow(tab)
  expect clock(tab) == "0:37" and advice_shown(tab).contains("Moose is about to shake!")
  expect inked_rows(tab, 317, [265]) == [265]

  // This is the end of Gus's gauge, which is where the name would otherwise begin.
  expect color(tab, point(254, 277)) == alarm_red
}

test "the count of a chain steps aside for a ring, and for a gauge" {
  set_time_limit(120s)
  tab = open_weekday("Monday", time: 85.7s, width: 320, height: 320)
  grow(tab)

  // Waffles's ring is where "Chain ×6" would begin, and his gauge is where "Chain ×8" would be.
  expect color(tab, point(190, 259)) == alarm_red and color(tab, point(118, 321)) == alarm_red
  expect count_along(tab, 200, 300, 237, gold) >= 4 and count_along(tab, 70, 170, 372, gold) >= 4
}

test "the umbrella gets a name tag when it's chosen by key" {
  tab = open_weekday("Tuesday", time: 200ms)
  above = List.filled_by(12, n => point(420 + n * 5, 399))
  for is_chosen in [false, true] {
    tab.press("n")
    wait(100ms)
    expect above.any(at => color(tab, at) == ink) == is_chosen
  }
}
