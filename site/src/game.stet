// The state of the game, and the passing of its time.
import ./rules/coat { ticks_per_second }
import ./rules/shift { Shift }
import ./rules/week { Day }

pub var shift = Shift(Day.tuesday.plan())

// The part of a tick that has passed since the last whole one.
var spare_ticks = 0.0

pub fn time() -> F64 { F64(@shift.yard.tick) + @spare_ticks }

pub fn pass(seconds: F64) {
  @spare_ticks += seconds * F64(ticks_per_second)
  while @spare_ticks >= 1.0 {
    @spare_ticks -= 1.0
    @shift.advance()
  }
}
