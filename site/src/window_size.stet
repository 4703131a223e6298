// Whether the window has room to play in.
import ./game
import ./hand
import ./today

// The yard's longer side has to be this many CSS pixels, or its wind-ups are too small to see.
const smallest_yard = 200.0

pub var has_room = true

// Nothing is held while a small window stops the clock.
tested claim if game.phase == :playing and not @has_room { today.shift.held is none }

// Takes the yard's size on the screen, in CSS pixels.
pub fn respond_to(width: F64, height: F64) {
  set_has_room(width, height)
  if game.phase == :playing and not @has_room and hand.held is not none { hand.put_down() }
}

fn set_has_room(width: F64, height: F64) {
  claim @has_room == (width >= 200.0 or height >= 200.0)

  @has_room = width >= smallest_yard or height >= smallest_yard
}
