// Steps that know Monday's yard and its dogs.
import test_tabs { BrowserTab, css, wait }
import ../picture/brush { white }
import ../rules/geometry { Point, point }
import ../rules/plan { gate }
import ./player { advice_shown, carry, color, drag, press_keys, scores }

pub const puddle = point(215, 320)
pub const tub = point(450, 270)
pub const towel = point(660, 320)

// Biscuit the corgi, the first dog, has a white muzzle.
pub fn is_biscuit_at(tab: BrowserTab, at: Point) -> Bool {
  wait(200ms)
  box = tab.bounding_box(css("canvas"))
  (dx, dy) = if box.height > box.width { (5, 7) } else { (7, 5) }
  color(tab, point(at.x - dx, at.y - dy)) == white
}

pub fn wash(tab: BrowserTab, from: Point, soak: Duration, dry: Duration) {
  drag(tab, from, tub)
  wait(soak)
  drag(tab, tub, towel)
  wait(dry)
  drag(tab, towel, gate)
}

// Washes Monday's dogs by key, and stops with the last one held over the gate.
pub fn hold_last_dog_at_gate(tab: BrowserTab) {
  while scores(tab)[1] != "5 of 6" or not advice_shown(tab).contains("Off to the gate") {
    press_keys(tab, "n s")
    wait(500ms)
  }

  carry(tab, towel, gate)
  wait(1s)
  expect scores(tab)[1] == "5 of 6" and advice_shown(tab).contains("to the gate.")
}
