// Carrying a thing by the arrow keys.
import ./geometry { Point, point }
import ./plan { umbrella_radius, yard_width }
import ./shift { Item, Shift }
import ./yard { Yard }

const nudge_distance = 40

// Of `east` and `south`, one is 0 and the other is 1 or -1.
pub fn nudged(from: Point, east: Int, south: Int) -> Point {
  point(from.x + east * nudge_distance, from.y + south * nudge_distance)
}

// Where to carry a thing for one press.
pub fn nudge_goal(shift: Shift, item: Item, east: Int, south: Int) -> Point {
  from = shift.position_of(item)
  step = nudged(from, east, south)
  if item != :umbrella { return step }

  // The umbrella slides back off whatever is in its way, so it hops to the first place that gains
  // ground.
  others = Yard { plan: shift.yard.plan, dogs: shift.yard.dogs }
  for distance in nudge_distance..yard_width by nudge_distance {
    wanted = point(from.x + east * distance, from.y + south * distance)
    at = others.room_near(wanted, umbrella_radius)
    if (at.x - from.x) * east + (at.y - from.y) * south >= nudge_distance / 4 { return at }
  }

  step
}
