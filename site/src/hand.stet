// Turns a mouse or a finger into moves.
import ./game
import ./picture/scene { yard_point }
import ./rules/geometry { Point, point }

// The offset keeps a thing from jumping to the pointer as it's picked up.
data Grip { pointer: Int, offset: Point }

var grip: Grip? = none
var hovering_at: Point? = none

// What's in the hand, or else under it.
pub live focus = if game.shift.held is some(held) {
  some(held)
} else if @hovering_at is some(at) {
  game.shift.item_at(at)
} else {
  none
}

pub fn press(event: PointerEvent) {
  is_dragging = @grip is not none and game.shift.held is not none
  if event.button != 0 or is_dragging { return }
  at = yard_point(event)
  item = game.shift.item_at(at) else return
  center = game.shift.position_of(item)
  @grip = Grip { pointer: event.id, offset: point(center.x - at.x, center.y - at.y) }
  game.make(:grab(item))
}

pub fn slide(event: PointerEvent) {
  at = yard_point(event)
  @hovering_at = if event.touch { none } else { at }
  if @grip is some(grip) and grip.pointer == event.id {
    game.make(:carry(point(at.x + grip.offset.x, at.y + grip.offset.y)))
  }
}

pub fn lift(event: PointerEvent) {
  if @grip?.pointer != event.id { return }
  @grip = none
  game.make(:release)
}

pub fn leave() { @hovering_at = none }
