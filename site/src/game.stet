// The state of the game, and the passing of its time.
import ./accident
import ./clock
import ./hand
import ./morning
import ./playback
import ./saved
import ./sound
import ./window_size
import ./rules/cues { cues }
import ./rules/replay { TimedMove }
import ./rules/bill { Bill }
import ./rules/lease { Evening, Stamp }
import ./rules/pace { Frame }
import ./rules/plan { Plan }
import ./rules/shift { Move, Shift }
import ./rules/skip
import ./rules/week { Day }

// The bill waits this long, so that the last dog is seen to leave.
const lingering_seconds = 0.8

pub type Phase = menu | morning | playing | paused | closed

// The day that's being played, or that was last.
pub type Job = weekday(Day) | leased(Stamp)

pub var phase = Phase.menu
pub var job = Job.weekday(:monday)
pub var shift = Shift(Day.monday.plan())

// A lease's day has one from the moment that it's over.
pub var evening: Evening? = none
var moves: List<TimedMove> = []
var seconds_over = 0.0

pub live bill = Bill(@shift.yard)

pub live can_skip = @phase == :playing and window_size.has_room and skip.can_skip(@shift)

pub live title: Text = match @job {
  :weekday(day) => day.title
  :leased(stamp) => "Day {stamp.day}"
}

// Once a day is over its total is safe, whatever the player does next.
tested claim if @shift.yard.is_over() {
  match @job {
    :weekday(day) => saved.best(day) is some(best) and best >= @bill.total()
    :leased(_) => @evening is not none
  }
}

// No pause is ever offered for a day that's over.
tested claim if @phase == :paused { not @shift.yard.is_over() }

pub fn start(day: Day) { begin(:weekday(day), day.plan()) }

pub fn open_up() {
  hand.put_down()
  stamp = saved.lease?.stamp() else return
  layout = morning.layout else return
  begin(:leased(stamp), layout.plan())
}

pub fn start_over() {
  match @job {
    :weekday(day) => start(day)
    :leased(_) => show_morning()
  }
}

fn begin(take chosen: Job, take plan: Plan) {
  sound.wake()
  hand.start_afresh()
  @job = chosen
  @shift = Shift(plan)
  @evening = none
  @moves = []
  clock.start_afresh()
  @seconds_over = 0.0
  @phase = :playing
}

pub fn show_menu() {
  hand.put_down()
  @phase = :menu
}

pub fn show_morning() {
  hand.start_afresh()
  morning.start_afresh()
  @phase = :morning
}

// The lease may be up, or another tab may end it.
task leave_ended_lease {
  run while @phase == :morning and saved.lease is none

  show_menu()
}

pub fn make(move: Move) {
  if @phase == :playing and (window_size.has_room or move is :release) { play(move) }
}

fn play(move: Move) {
  // In a yard that's too small to play in, the hand can only let go.
  proved require window_size.has_room or move is :release

  @moves.push(TimedMove { tick: @shift.yard.tick, move })
  @shift.apply(move)
  keep_total()
}

// The end of a drag may never be heard, so a pause puts down whatever is held. That can end the
// day.
pub fn pause() {
  hand.release_held()
  if @phase != :playing { return }
  if @shift.yard.is_over() { close() } else { @phase = :paused }
}

pub fn resume() {
  if @phase == :paused { @phase = :playing }
}

task pause_when_left {
  loop {
    await Window.wait_for(["blur", "visibilitychange"])
    pause()
  }
}

pub fn pass(frame: Frame) {
  match @phase {
    :menu => accident.pass(frame)
    :playing => if window_size.has_room { work(frame) }
    :morning | :paused => {}
    :closed => playback.pass(frame)
  }
}

fn work(frame: Frame) {
  // No time passes in a yard that's too small to play in.
  proved require window_size.has_room

  since = @shift.yard.tick
  for _ in 0..clock.count_ticks(frame) { @shift.advance() }
  sound.play(cues(@shift.yard, since))
  keep_total()
  if @shift.yard.is_over() { @seconds_over += frame.seconds }
  if @seconds_over >= lingering_seconds { close() }
}

pub fn skip_ahead() {
  if @can_skip { jump() }
}

fn jump() {
  // No time is skipped outside play, or in a yard that's too small to play in.
  proved require @phase == :playing and window_size.has_room

  since = @shift.yard.tick
  skip.skip_wait(edit @shift)
  sound.play(cues(@shift.yard, since))
  keep_total()
}

// The player may leave before the bill shows.
fn keep_total() {
  if not @shift.yard.is_over() { return }
  match @job {
    :weekday(day) => saved.raise_best(day, @bill.total())
    :leased(stamp) => if @evening is none { @evening = saved.count_day(stamp, @bill.total()) }
  }
}

fn close() {
  playback.start(@shift.yard, @moves)
  @phase = :closed
}
