// The accident that plays over and over on the menu.
import ./clock
import ./rules/demo { demo_ticks, demo_yard }
import ./rules/pace { Frame }

pub var yard = demo_yard()

pub fn pass(frame: Frame) {
  if Window.matches_media("(prefers-reduced-motion: reduce)") { return }
  for _ in 0..clock.count_ticks(frame) { @yard.advance() }
  if @yard.tick >= demo_ticks { @yard = demo_yard() }
}
