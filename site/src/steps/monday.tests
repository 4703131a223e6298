// Steps that know Monday's yard and its dogs.
import test_tabs { BrowserTab, css, wait }
import ../picture/brush { white }
import ../rules/geometry { Point, point }
import ../rules/plan { gate }
import ./player { advice_shown, carry, color, drag, open_weekday, press_keys, scores }

pub const puddle = point(215, 320)
pub const tub = point(450, 270)
pub const towel = point(660, 320)

// Biscuit the corgi, the first dog, has a white muzzle.
pub fn is_biscuit_at(tab: BrowserTab, at: Point) -> Bool {
  wait(200ms)
  box = tab.bounding_box(css("canvas"))
  (dx, dy) = if box.height > box.width { (5, 7) } else { (7, 5) }
  color(tab, point(at.x - dx, at.y - dy)) == white
}

pub fn wash(tab: BrowserTab, from: Point, soak: Duration, dry: Duration) {
  drag(tab, from, tub)
  wait(soak)
  drag(tab, tub, towel)
  wait(dry)
  drag(tab, towel, gate)
}

// Washes Monday's dogs by key, and stops with the last one held over the gate.
pub fn hold_last_dog_at_gate(tab: BrowserTab) {
  while scores(tab)[1] != "5 of 6" or not advice_shown(tab).contains("Off to the gate") {
    press_keys(tab, "n s")
    wait(500ms)
  }

  carry(tab, towel, gate)
  wait(1s)
  expect scores(tab)[1] == "5 of 6" and advice_shown(tab).contains("to the gate.")
}

// Plays the day by mouse, and stops as the last dog leaves. Pickle is forgotten in the tub, and
// splashes Moose in the next one.
pub fn send_every_dog_home() -> BrowserTab {
  tab = open_weekday("Monday")
  wash(tab, puddle, 5s, 4s)
  wait(4s)
  lower_tub = point(450, 376)
  drag(tab, point(295, 320), lower_tub)
  drag(tab, puddle, tub)
  wait(9.5s)
  for from in [lower_tub, tub] {
    drag(tab, from, if from == tub { point(700, 450) } else { towel })
  }

  wait(2s)
  drag(tab, towel, gate)
  drag(tab, point(700, 450), towel)
  wait(6s)
  drag(tab, towel, gate)
  wait(500ms)
  wash_last_three(tab)
  tab
}

// They are all in the puddle 32.5 seconds into the day.
pub fn wash_last_three(tab: BrowserTab) {
  drag(tab, point(303, 320), point(100, 560))
  drag(tab, point(242, 395), point(250, 560))
  wash(tab, puddle, 4.1s, 3s)
  wash(tab, point(250, 560), 5.1s, 5s)
  wash(tab, point(100, 560), 6.6s, 9s)
}
