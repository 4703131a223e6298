import ../rules/geometry { rect_around }
import ../rules/scenes { add_dog, small_plan }
import ../rules/shift { Shift }
import ../rules/week { Day }

// It looks at the dogs and their gauges, and not at what a Clutter makes of them.
fn expect_to_be_legible(words: Rect, yard: Yard, is_upright: Bool, earlier: [Rect]) {
  (width, height) = if is_upright { (640, 960) } else { (960, 640) }
  expect 0 <= words.left and words.right <= width and 0 <= words.top and words.bottom <= height
  expect not earlier.any(other => other.overlaps(words))
  expect not gauges_for(yard, is_upright).any(gauge => gauge.frame.shrunk(-2).overlaps(words))
}

fn is_on_a_ring(words: Rect, yard: Yard, is_upright: Bool) -> Bool {
  yard.dogs.any(dog => {
    center = in_picture(dog.at, is_upright)
    dog.coat.wetness > dog.coat.limit
      and words.nearest(center).is_within(dog.breed.radius + 15, center)
  })
}

// Calls `look` every few seconds of a day in which the dogs are left to crowd the puddles.
fn watch(day: Day, look: fn(Yard)) {
  var shift = Shift(day.plan())
  while not shift.yard.is_over() {
    shift.advance()
    if shift.yard.tick % 200 == 0 { look(shift.yard) }
  }
}

test "words that have room stay where they want to be" {
  wanted = rect_around(point(300, 200), 55, 26)
  var clutter = Clutter(Yard(Day.monday.plan()), each(false, true))
  expect clutter.place(wanted) == wanted
}

test "in any day's crowd, words over every dog at once are all clear of the rings and gauges" {
  set_time_limit(120s)
  is_upright = each(false, true)
  watch(each(Day.all), yard => {
    var clutter = Clutter(yard, is_upright), placed = List<Rect>()
    for dog in yard.dogs {
      words = clutter.place(rect_around(in_picture(dog.at, is_upright), 60, 26))
      expect (words.right - words.left, words.bottom - words.top) == (120, 52)
      expect_to_be_legible(words, yard, is_upright, placed)
      expect not is_on_a_ring(words, yard, is_upright)
      placed.push(words)
    }
  })
}

// A price tag goes first, and then a name. In a heap the gauges can leave no room on the dog or
// right beside it, and the tag then points at it.
test "in any day's crowd, a tag can be read, and is by its own dog" {
  set_time_limit(120s)
  is_upright = each(false, true)
  watch(each(Day.all), yard => {
    for number, dog in yard.dogs {
      var clutter = Clutter(yard, is_upright), placed = List<Rect>()
      priced = yard.dogs[(number + 1) % yard.dogs.size]
      for (owner, half_width) in [(priced, 80), (dog, 40)] {
        (at, radius) = (in_picture(owner.at, is_upright), owner.breed.radius)
        wanted = rect_around(point(at.x, at.y - radius - 27), half_width, 11)
        tag = clutter.place_tag(wanted, at, radius)
        expect_to_be_legible(tag, yard, is_upright, placed)
        expect tag.nearest(at).is_within(radius + 30, at)
        placed.push(tag)
      }
    }
  })
}

test "a tag keeps its place over a lone dog, and otherwise keeps off the dog that's there" {
  var yard = Yard(small_plan)
  add_dog(edit yard, :corgi, 300, 300, wetness: each(0, 29))
  wanted = rect_around(point(300, 242), 30, 11)
  var alone = Clutter(yard, false)
  expect alone.place_tag(wanted, point(300, 300), 31) == wanted

  add_dog(edit yard, :poodle, 300, 225)
  var crowded = Clutter(yard, false)
  tag = crowded.place_tag(wanted, point(300, 300), 31)
  expect tag.nearest(point(300, 300)).is_within(31 + 22, point(300, 300))
  expect not tag.nearest(point(300, 225)).is_within(34 + 22, point(300, 225))
}
