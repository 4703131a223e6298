// The one clock that turns frames into ticks, for a day and for the menu's accident.
import ./rules/pace { Frame, Metronome }
import ./rules/yard { Yard }

var metronome = Metronome()

pub fn start_afresh() { @metronome = Metronome() }

pub fn count_ticks(frame: Frame) -> Int { @metronome.count_ticks(frame) }

// The time to draw a yard at, which is somewhere between two of its ticks.
pub fn time_in(yard: Yard) -> F64 { F64(yard.tick) + @metronome.spare_ticks }
