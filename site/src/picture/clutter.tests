import ../rules/geometry { rect_around }
import ../rules/shift { Shift }
import ../rules/week { Day }

// It looks at the dogs and their gauges, and not at what a Clutter makes of them.
fn expect_to_be_legible(words: Rect, yard: Yard, is_upright: Bool, earlier: [Rect]) {
  (width, height) = if is_upright { (640, 960) } else { (960, 640) }
  expect 0 <= words.left and words.right <= width and 0 <= words.top and words.bottom <= height
  expect not earlier.any(other => other.overlaps(words))
  expect not gauges_for(yard, is_upright).any(gauge => gauge.frame.shrunk(-2).overlaps(words))
}

fn is_on_a_ring(words: Rect, yard: Yard, is_upright: Bool) -> Bool {
  yard.dogs.any(dog => {
    center = in_picture(dog.at, is_upright)
    dog.coat.wetness > dog.coat.limit
      and words.nearest(center).is_within(dog.breed.radius + 15, center)
  })
}

// Calls `look` every few seconds of a day in which the dogs are left to crowd the puddles.
fn watch(day: Day, look: fn(Yard)) {
  var shift = Shift(day.plan())
  while not shift.yard.is_over() {
    shift.advance()
    if shift.yard.tick % 200 == 0 { look(shift.yard) }
  }
}

test "words that have room stay where they want to be" {
  wanted = rect_around(point(300, 200), 55, 26)
  var clutter = Clutter(Yard(Day.monday.plan()), each(false, true))
  expect clutter.place(wanted) == wanted
}

test "in any day's crowd, words over every dog at once are all clear of the rings and gauges" {
  set_time_limit(120s)
  is_upright = each(false, true)
  watch(each(Day.all), yard => {
    var clutter = Clutter(yard, is_upright), placed = List<Rect>()
    for dog in yard.dogs {
      words = clutter.place(rect_around(in_picture(dog.at, is_upright), 60, 26))
      expect (words.right - words.left, words.bottom - words.top) == (120, 52)
      expect_to_be_legible(words, yard, is_upright, placed)
      expect not is_on_a_ring(words, yard, is_upright)
      placed.push(words)
    }
  })
}
