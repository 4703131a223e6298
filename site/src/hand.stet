// Turns a mouse, a finger or the keys into moves.
import page
import ./game
import ./morning
import ./picture/scene { yard_point }
import ./rules/geometry { Point, point }
import ./rules/nudge { nudge_goal, nudged }
import ./rules/shift { Item, Move, destinations }

// The offset keeps a thing from jumping to the pointer as it's picked up.
data Grip { pointer: Int, offset: Point }

var grip: Grip? = none
var hovering_at: Point? = none

// What the keys last chose. It may since have gone home.
var chosen: Item? = none

live is_morning = game.phase == :morning

pub live held: Item? = if @is_morning {
  morning.carried.map(carried => Item.gear(carried.number))
} else {
  game.shift.held
}

live items = if @is_morning { morning.items() } else { game.shift.items() }

fn item_at(at: Point) -> Item? {
  if @is_morning { morning.item_at(at) } else { game.shift.item_at(at) }
}

fn position_of(item: Item) -> Point {
  if item is :gear(number) { morning.position_of(number) } else { game.shift.position_of(item) }
}

// What's in the hand, or else chosen by key, or else under the pointer.
pub live focus = if @held is some(held) {
  some(held)
} else if @chosen is some(chosen) and @items.has(chosen) {
  some(chosen)
} else if @hovering_at is some(at) {
  item_at(at)
} else {
  none
}

pub fn start_afresh() {
  @grip = none
  @chosen = none
}

pub fn press(event: PointerEvent) {
  is_dragging = @grip is not none and @held is not none
  if event.button != 0 or is_dragging { return }
  at = yard_point(event) else return
  item = item_at(at) else return
  put_down()
  center = position_of(item)
  reach(:grab(item))
  if @held is none { return }
  @grip = Grip { pointer: event.id, offset: point(center.x - at.x, center.y - at.y) }
}

pub fn slide(event: PointerEvent) {
  at = yard_point(event) else return
  @chosen = none
  @hovering_at = if event.touch { none } else { at }
  if @grip is some(grip) and grip.pointer == event.id {
    reach(:carry(point(at.x + grip.offset.x, at.y + grip.offset.y)))
  }
}

pub fn lift(event: PointerEvent) {
  if @grip?.pointer == event.id { put_down() }
}

pub fn leave() { @hovering_at = none }

pub fn put_down() {
  @grip = none
  game.make(:release)
}

pub fn choose_next() {
  put_down()
  after = @items.find_where(item => item == @chosen) else -1
  choose(if @items.is_empty() { none } else { @items[(after + 1) % @items.size] })
}

pub fn choose(item: Item?) {
  @chosen = item
  @hovering_at = none
}

pub fn nudge(right: Int, down: Int) {
  item = @focus else return
  is_upright = page.rect("canvas") is some(box) and box.height > box.width
  (east, south) = if is_upright { (down, right) } else { (right, down) }
  if @is_morning {
    carry(item, nudged(position_of(item), east, south))
  } else {
    carry(item, nudge_goal(game.shift, item, east, south))
  }
}

// A dog that's already where it needs to be, or has nowhere free to go, stays put.
pub fn send_on() {
  some(:dog(number)) = @focus else return
  dog = game.shift.yard.dogs[number]
  if (dog.need(), dog.place) is (:tub, :tub) | (:towel, :towel) { return }
  station = destinations(game.shift.yard, dog.need()).first() else return
  carry(:dog(number), station)
  put_down()
}

fn carry(item: Item, to: Point) {
  @chosen = item
  reach(:grab(item))
  reach(:carry(to))
}

// The window may have shrunk since the last frame.
fn reach(move: Move) {
  if page.rect("canvas") is some(box) { game.fit(box.width, box.height) }
  game.make(move)
}
