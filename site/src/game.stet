// The game's screens, and the ways from one to another.
import ./accident
import ./hand
import ./morning
import ./playback
import ./rules/pace { Frame }
import ./rules/plan { Plan }
import ./rules/week { Day }
import ./saved
import ./sound
import ./today { Job }

pub type Phase = menu | morning | playing | paused | bill

pub var phase = Phase.menu

// No pause is ever offered for a day that's over.
tested claim if @phase == :paused { not today.shift.yard.is_over() }

pub fn start_weekday(day: Day) { show_day(:weekday(day), day.plan()) }

pub fn open_up() {
  hand.put_down()
  stamp = saved.lease?.stamp() else return
  layout = morning.layout else return
  show_day(:leased(stamp), layout.plan())
}

pub fn start_over() {
  match today.job {
    :weekday(day) => start_weekday(day)
    :leased(_) => show_morning()
  }
}

pub fn show_menu() {
  hand.put_down()
  @phase = :menu
}

pub fn show_morning() {
  hand.start_afresh()
  morning.start_afresh()
  @phase = :morning
}

fn show_day(take job: Job, take plan: Plan) {
  sound.wake()
  hand.start_afresh()
  today.start_afresh(job, plan)
  @phase = :playing
}

fn show_bill() {
  playback.start(today.shift.yard, today.moves)
  @phase = :bill
}

// The lease may be up, or another tab may end it.
task leave_ended_lease {
  run while @phase == :morning and saved.lease is none

  show_menu()
}

// The end of a drag may never be heard, so a pause puts down whatever is held. That can end the
// day.
pub fn pause() {
  hand.release_held()
  if @phase != :playing { return }
  if today.shift.yard.is_over() { show_bill() } else { @phase = :paused }
}

pub fn resume() {
  if @phase == :paused { @phase = :playing }
}

task pause_when_left {
  loop {
    await Window.wait_for(["blur", "visibilitychange"])
    pause()
  }
}

// Gives a frame's time to the screen that's showing.
pub fn pass(frame: Frame) {
  match @phase {
    :menu => accident.pass(frame)
    :playing => {
      today.try_frame(frame)
      if today.is_bill_due { show_bill() }
    }
    :morning | :paused => {}
    :bill => playback.pass(frame)
  }
}
