// The hand, while the window is too small to play in.
import test_tabs { BrowserTab, css, wait }
import ./picture/brush { gold }
import ./rules/geometry { point }
import ./steps/player {
  carry, clock, color, drag, grow, is_biscuit_at, open_weekday, point_to, puddle, tub,
}
import ./steps/tenant { take_lease_7 }

with test_tabs

const grass = point(760, 500)

fn shrink(tab: BrowserTab) {
  tab.resize(300, 200)
  wait(200ms)
  expect tab.is_visible("This window is too small to play in.")
}

test "no key or drag moves a dog while the window is too small, and they do once there's room" {
  tab = open_weekday("Monday")
  shrink(tab)
  for key in ["n", "s", "right", "down", "d"] { tab.press(key) }
  drag(tab, puddle, grass)
  expect clock(tab) == "1:29"
  grow(tab)
  expect is_biscuit_at(tab, puddle)
  for key in ["n", "s"] { tab.press(key) }
  expect is_biscuit_at(tab, tub)
}

test "a dog is put down as the window shrinks, and the rest of that drag moves nothing" {
  tab = open_weekday("Monday")
  carry(tab, puddle, grass)
  shrink(tab)
  point_to(tab, tub)
  grow(tab)
  expect tab.texts(css(".advice")) == ["Biscuit is muddy. Drag Biscuit to a tub."]
  point_to(tab, puddle)
  tab.pointer_up()
  expect is_biscuit_at(tab, grass)
}

type Hold = nothing | by_key | by_mouse

test "however a dog or the umbrella is held as the window shrinks, it stays where it was" {
  set_time_limit(240s)
  (is_umbrella, hold) = (each(false, true), each(Hold.all))
  tab = open_weekday(if is_umbrella { "Tuesday" } else { "Monday" })
  var at = if is_umbrella { point(450, 470) } else { puddle }

  // The umbrella comes after Tuesday's first two dogs.
  for _ in 0..if is_umbrella { 3 } else { 1 } { tab.press("n") }
  match hold {
    :nothing => {}
    :by_key => {
      tab.press("right")
      at.x += 40
    }
    :by_mouse => {
      carry(tab, at, grass)
      at = grass
    }
  }

  shrink(tab)
  for key in ["up", "s"] { tab.press(key) }
  point_to(tab, at)
  if hold != :by_mouse { tab.pointer_down() }
  point_to(tab, point(100, 560))
  grow(tab)
  point_to(tab, point(100, 100))
  wait(100ms)
  expect tab.count(css("canvas.grabbing")) == 0
  expect if is_umbrella { color(tab, at) == gold } else { is_biscuit_at(tab, at) }
}

test "Pause works in a window that's too small to play in, and so does laying out a morning" {
  tab = take_lease_7()
  tab.resize(240, 120)
  wait(200ms)
  expect tab.bounding_box(css("canvas")).width < 200.0
  before = tab.stored(:local, "wet-dogs.lease")
  for key in ["n", "right"] { tab.press(key) }
  wait(200ms)
  expect tab.count(css("canvas.grabbing")) == 1
  tab.press("d")
  expect tab.stored(:local, "wet-dogs.lease") != before

  tab.click("Open up")
  shrink(tab)
  tab.press("p")
  expect tab.is_visible("Sit. Stay.")
}
