// The state of the game, and the passing of its time.
import ./playback
import ./rules/replay { TimedMove }
import ./rules/bill { Bill }
import ./rules/coat { ticks_per_second }
import ./rules/shift { Move, Shift }
import ./rules/week { Day }

// The bill waits this long, so that the last dog is seen to leave.
const lingering_seconds = 0.8

pub type Phase = playing | paused | closed

pub var phase = Phase.playing
pub var day = Day.monday
pub var shift = Shift(Day.monday.plan())
var moves: List<TimedMove> = []

// The part of a tick that has passed since the last whole one.
var spare_ticks = 0.0
var seconds_over = 0.0

pub live bill = Bill(@shift.yard)

pub fn time() -> F64 { F64(@shift.yard.tick) + @spare_ticks }

pub fn start(chosen: Day) {
  @day = chosen
  @shift = Shift(chosen.plan())
  @moves = []
  @spare_ticks = 0.0
  @seconds_over = 0.0
  @phase = :playing
}

pub fn make(move: Move) {
  if @phase != :playing { return }
  @moves.push(TimedMove { tick: @shift.yard.tick, move })
  @shift.apply(move)
}

// The end of a drag may never be heard, so a pause puts down whatever is held.
pub fn pause() {
  if @phase != :playing { return }
  make(:release)
  @phase = :paused
}

pub fn resume() {
  if @phase == :paused { @phase = :playing }
}

task pause_when_left {
  loop {
    await Window.wait_for(["blur", "visibilitychange"])
    pause()
  }
}

pub fn pass(seconds: F64) {
  match @phase {
    :playing => work(seconds)
    :paused => {}
    :closed => playback.pass(seconds)
  }
}

fn work(seconds: F64) {
  @spare_ticks += seconds * F64(ticks_per_second)
  while @spare_ticks >= 1.0 {
    @spare_ticks -= 1.0
    @shift.advance()
  }

  if @shift.yard.is_over() { @seconds_over += seconds }
  if @seconds_over >= lingering_seconds { close() }
}

fn close() {
  playback.load(@shift.yard, @moves)
  @phase = :closed
}
