// Turns a mouse, a finger or the keys into moves.
import page
import ./game
import ./morning
import ./picture/scene { yard_point }
import ./rules/geometry { Point, point }
import ./rules/movables { Motion, Movable, Movables }
import ./rules/shift { destinations }
import ./today
import ./window_size

// The offset keeps a thing from jumping to the pointer as it's picked up.
data Grip { pointer: Int, offset: Point }

var grip: Grip? = none
var hovering_at: Point? = none

// What the keys last chose. It may since have gone home.
var chosen: Movable? = none

// Only this asks whether it's morning or day. Each thing that it offers then says whose it is.
live movables = if game.phase == :morning {
  Movables.in_layout(morning.layout, morning.carried?.number)
} else {
  Movables.in_shift(today.shift)
}

fn tell_owner(movable: Movable, motion: Motion) {
  match movable {
    :piece(number) => morning.move_piece(number, motion)
    :item(item) => today.try_move(motion.to_move(today.shift, item))
  }
}

pub live held = @movables.held

// What's in the hand, or else chosen by key, or else under the pointer.
pub live focus = if @held is some(held) {
  some(held)
} else if @chosen is some(chosen) and @movables.all().has(chosen) {
  some(chosen)
} else if @hovering_at is some(at) {
  @movables.under(at)
} else {
  none
}

pub fn start_afresh() {
  @grip = none
  @chosen = none
}

pub fn press(event: PointerEvent) {
  is_dragging = @grip is not none and @held is not none
  if event.button != 0 or is_dragging { return }
  at = yard_point(event) else return
  movable = @movables.under(at) else return
  put_down()
  center = @movables.center_of(movable) else return
  reach(movable, :grab)
  if @held is none { return }
  @grip = Grip { pointer: event.id, offset: point(center.x - at.x, center.y - at.y) }
}

pub fn slide(event: PointerEvent) {
  at = yard_point(event) else return
  @chosen = none
  @hovering_at = if event.touch { none } else { at }
  if @grip is some(grip) and grip.pointer == event.id and @held is some(held) {
    reach(held, :carry(point(at.x + grip.offset.x, at.y + grip.offset.y)))
  }
}

pub fn lift(event: PointerEvent) {
  if @grip?.pointer == event.id { put_down() }
}

pub fn leave() { @hovering_at = none }

// This also ends a drag.
pub fn put_down() {
  @grip = none
  release_held()
}

pub fn release_held() {
  if @held is some(held) { tell_owner(held, :release) }
}

pub fn choose_next() {
  put_down()
  choices = @movables.all()
  after = choices.find_where(movable => movable == @chosen) else -1
  choose(if choices.is_empty() { none } else { choices[(after + 1) % choices.size] })
}

pub fn choose_last() { choose(@movables.all().last()) }

fn choose(movable: Movable?) {
  @chosen = movable
  @hovering_at = none
}

pub fn nudge(right: Int, down: Int) {
  movable = @focus else return
  is_upright = page.rect("canvas") is some(box) and box.height > box.width
  (east, south) = if is_upright { (down, right) } else { (right, down) }
  move_by_key(movable, :nudge(east, south))
}

// A dog that's already where it needs to be, or has nowhere free to go, stays put.
pub fn send_on() {
  some(:item(:dog(number))) = @focus else return
  dog = today.shift.yard.dogs[number]
  if (dog.need(), dog.place) is (:tub, :tub) | (:towel, :towel) { return }
  station = destinations(today.shift.yard, dog.need()).first() else return
  move_by_key(:item(:dog(number)), :carry(station))
  put_down()
}

fn move_by_key(movable: Movable, motion: Motion) {
  @chosen = movable
  reach(movable, :grab)
  reach(movable, motion)
}

// The window may have shrunk since the last frame.
fn reach(movable: Movable, motion: Motion) {
  if page.rect("canvas") is some(box) { window_size.respond_to(box.width, box.height) }
  tell_owner(movable, motion)
}
