// The state of the slow replay, which goes round until it's paused.
import ./rules/coat { ticks_per_second }
import ./rules/pace { Frame }
import ./rules/replay { Replay, TimedMove }
import ./rules/yard { Yard }
import ./sound
import ./rules/cues { cues }

const slowdown = 3.0

// There's none after a day without a shake.
pub var reel: Replay? = none
pub var time = 0.0
pub var is_running = false

// The replay is heard only the first time round.
var is_repeat = false

pub fn start(ended: Yard, moves: [TimedMove]) {
  @reel = ended.ledger.worst_chain().map(chain => Replay(ended, moves, chain))
  play_from(0)
}

pub fn pass(frame: Frame) {
  since = @reel?.shift.yard.tick else return
  if not @is_running { return }
  if since == @reel?.last_tick {
    @is_repeat = true
    wind_to(0.0)
  } else {
    wind_to(@time + frame.seconds * F64(ticks_per_second) / slowdown)
  }

  if @reel is some(reel) and not @is_repeat {
    sound.play(cues(reel.shift.yard, since), slowness: slowdown)
  }
}

pub fn toggle() { @is_running = not @is_running }

pub fn play_from(tick: Int) {
  wind_to(F64(tick))
  @is_running = true
  @is_repeat = false
}

pub fn hold_at(tick: Int) {
  wind_to(F64(tick))
  @is_running = false
}

fn wind_to(wanted: F64) {
  if edit @reel is some(reel) {
    @time = wanted.clamp(F64(reel.first_tick), F64(reel.last_tick))
    reel.seek(@time.floor().to_int_clamped())
  }
}
