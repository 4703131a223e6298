// The day that's being played, or that was last. Its moves and its time all go through here.
// A `try_` function does nothing unless the game allows it just now, and its `apply_` function is
// proved to be called only then.
import ./clock
import ./counting
import ./game
import ./rules/bill { Bill }
import ./rules/cues { cues }
import ./rules/lease { Stamp }
import ./rules/pace { Frame }
import ./rules/plan { Plan }
import ./rules/replay { TimedMove }
import ./rules/shift { Move, Shift }
import ./rules/skip
import ./rules/week { Day }
import ./sound
import ./window_size

// The bill waits this long, so that the last dog is seen to leave.
const lingering_seconds = 0.8

pub type Job = weekday(Day) | leased(Stamp)

pub var job = Job.weekday(:monday)
pub var shift = Shift(Day.monday.plan())

// The replay is made from these.
pub var moves: List<TimedMove> = []
var seconds_over = 0.0

pub live bill = Bill(@shift.yard)
pub live is_bill_due = @seconds_over >= lingering_seconds

pub live can_skip = game.phase == :playing and window_size.has_room and skip.can_skip(@shift)

pub live title: Text = match @job {
  :weekday(day) => day.title
  :leased(stamp) => "Day {stamp.day}"
}

pub fn start_afresh(take chosen: Job, take plan: Plan) {
  @job = chosen
  @shift = Shift(plan)
  @moves = []
  @seconds_over = 0.0
  clock.start_afresh()
  counting.start_afresh()
}

pub fn try_move(move: Move) {
  if game.phase == :playing and (window_size.has_room or move is :release) { apply_move(move) }
}

fn apply_move(move: Move) {
  // In a yard that's too small to play in, the hand can only let go.
  proved require window_size.has_room or move is :release

  @moves.push(TimedMove { tick: @shift.yard.tick, move })
  @shift.apply(move)
  counting.count_if_over()
}

pub fn try_frame(frame: Frame) {
  if game.phase == :playing and window_size.has_room { apply_frame(frame) }
}

fn apply_frame(frame: Frame) {
  // No time passes in a yard that's too small to play in.
  proved require window_size.has_room

  ticks = clock.count_ticks(frame)
  let_time_pass((edit shift) => for _ in 0..ticks { shift.advance() })
  if @shift.yard.is_over() { @seconds_over += frame.seconds }
}

pub fn try_skip() {
  if @can_skip { apply_skip() }
}

fn apply_skip() {
  // No time is skipped outside play, or in a yard that's too small to play in.
  proved require game.phase == :playing and window_size.has_room

  let_time_pass((edit shift) => skip.skip_wait(edit shift))
}

// Whether it's waited or skipped, what happens is heard, and may end the day.
fn let_time_pass(advance: pure fn(edit Shift)) {
  since = @shift.yard.tick
  advance(edit @shift)
  sound.play(cues(@shift.yard, since))
  counting.count_if_over()
}
