// Turns the screen's frames into ticks. After a stall the game loses time, so that a wind-up can't
// pass between two frames.
import ./coat { ticks_per_second, wind_up_ticks }

const longest_frame_ms = 100.0

// The time that passes in the game between one picture and the next.
pub type Frame { pub readonly seconds: F64 }
  claim 0.0 <= @seconds <= 0.1

pub fn Frame.new(real_ms: F64) -> Frame {
  Frame { seconds: if real_ms > 0.0 { min(real_ms, longest_frame_ms) / 1000.0 } else { 0.0 } }
}

// `spare_ticks` is the part of a tick that has passed since the last whole one.
pub type Metronome { pub readonly spare_ticks: F64 }
  claim 0.0 <= @spare_ticks <= 1.0

pub fn Metronome.new() -> Metronome { Metronome { spare_ticks: 0.0 } }

pub fn Metronome.count_ticks(edit self, frame: Frame) -> Int {
  // However slow the screen is, a wind-up takes more than a dozen frames.
  claim 0 <= result and 12 * result < wind_up_ticks

  due = @spare_ticks + frame.seconds * F64(ticks_per_second)
  @spare_ticks = due - due.floor()
  due.floor().to_int_clamped()
}

// A number of seconds as the clock shows it, such as "1:38".
pub fn clock_time(seconds: Int) -> Text { "{seconds / 60}:{(seconds % 60).zero_pad(2)}" }

test "ten seconds have 600 ticks, on any screen that shows ten frames a second or more" {
  rate = each(10, 24, 60, 144)
  var metronome = Metronome(), ticks = 0
  for _ in 0..rate * 10 { ticks += metronome.count_ticks(Frame(1000.0 / F64(rate))) }
  expect (F64(ticks) + metronome.spare_ticks - 600.0).abs() < 1e-6
}
