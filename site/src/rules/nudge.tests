import ./week { Day }

// Places that the arrows can carry what's held to, with one at most in each square of 20 units.
fn places_by_key(edit shift: Shift, item: Item) -> List<Point> {
  var reached = Map<Point, Point>(), frontier: List<Point> = [shift.position_of(item)]
  while frontier.pop() is some(from) {
    for (east, south) in [(1, 0), (-1, 0), (0, 1), (0, -1)] {
      shift.apply(:carry(from))
      shift.apply(:carry(nudge_goal(shift, item, east, south)))
      at = shift.position_of(item)
      square = point(at.x / 20, at.y / 20)
      if reached.has(square) { continue }
      reached[square] = at
      frontier.push(at)
    }
  }

  reached.values()
}

test "the arrows can carry a thing to within one press of anywhere that a mouse can" {
  set_time_limit(120s)
  var shift = Shift(each(Day.all).plan())
  for _ in 0..each(1, 3600) { shift.advance() }
  items = shift.items()
  item = each(items[0], items[items.size - 1])
  shift.apply(:grab(item))
  reached = places_by_key(edit shift, item)
  for x in 0..=960 by 30 {
    for y in 0..=640 by 32 {
      shift.apply(:carry(point(x, y)))
      by_mouse = shift.position_of(item)
      expect reached.any(at => at.is_within(40, by_mouse))
    }
  }
}
