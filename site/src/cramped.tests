// The hand, while the window is too small to play in.
import test_tabs { css, wait }
import ./picture/brush { gold }
import ./rules/geometry { point }
import ./steps/player {
  advice_shown, carry, clock, color, drag, grow, is_biscuit_at, is_paused, open_weekday, point_to,
  press_keys, puddle, shrink, tub,
}
import ./steps/saves { lease_text }
import ./steps/tenant { take_lease }

with test_tabs

const grass = point(760, 500)

test "no key or drag moves a dog while the window is too small, and they do once there's room" {
  tab = open_weekday("Monday")
  shrink(tab)
  press_keys(tab, "n s right down d")
  drag(tab, puddle, grass)
  expect clock(tab) == "1:29"
  grow(tab)
  expect is_biscuit_at(tab, puddle)
  press_keys(tab, "n s")
  expect is_biscuit_at(tab, tub)
}

test "a dog is put down as the window shrinks, and the rest of that drag moves nothing" {
  tab = open_weekday("Monday")
  carry(tab, puddle, grass)
  shrink(tab)
  point_to(tab, tub)
  grow(tab)
  expect advice_shown(tab) == "Biscuit is muddy. Drag Biscuit to a tub."
  point_to(tab, puddle)
  tab.pointer_up()
  expect is_biscuit_at(tab, grass)
}

type Hold = nothing | by_key | by_mouse

test "however a dog or the umbrella is held as the window shrinks, it stays where it was" {
  set_time_limit(240s)
  (is_umbrella, hold) = (each(false, true), each(Hold.all))
  tab = open_weekday(if is_umbrella { "Tuesday" } else { "Monday" })
  var at = if is_umbrella { point(450, 470) } else { puddle }

  // The umbrella comes after Tuesday's first two dogs.
  for _ in 0..if is_umbrella { 3 } else { 1 } { tab.press("n") }
  match hold {
    :nothing => {}
    :by_key => {
      tab.press("right")
      at.x += 40
    }
    :by_mouse => {
      carry(tab, at, grass)
      at = grass
    }
  }

  shrink(tab)
  press_keys(tab, "up s")
  point_to(tab, at)
  if hold != :by_mouse { tab.pointer_down() }
  point_to(tab, point(100, 560))
  grow(tab)
  point_to(tab, point(100, 100))
  wait(100ms)
  expect tab.count(css("canvas.grabbing")) == 0
  expect if is_umbrella { color(tab, at) == gold } else { is_biscuit_at(tab, at) }
}

test "Pause works in a window that's too small to play in, and so does laying out a morning" {
  tab = take_lease("7")
  tab.resize(240, 120)
  wait(200ms)
  expect tab.bounding_box(css("canvas")).width < 200.0
  before = lease_text(tab)
  press_keys(tab, "n right")
  wait(200ms)
  expect tab.count(css("canvas.grabbing")) == 1
  tab.press("d")
  expect lease_text(tab) != before

  tab.click("Open up")
  shrink(tab)
  tab.press("p")
  expect is_paused(tab)
}
