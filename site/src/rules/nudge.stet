// Carrying a thing by the arrow keys.
import ./geometry { Point, point }
import ./shift { Item, Shift }

const nudge_distance = 40

// Where to carry a thing for one press. Of `east` and `south`, one is 0 and the other is 1 or -1.
pub fn nudge_goal(shift: Shift, item: Item, east: Int, south: Int) -> Point {
  from = shift.position_of(item)
  point(from.x + east * nudge_distance, from.y + south * nudge_distance)
}
