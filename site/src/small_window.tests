// What waits, and what still works, while the window is too small to play in.
import test_tabs { css, wait }
import ./picture/brush { gold }
import ./rules/geometry { point }
import ./steps/monday { hold_last_dog_at_gate, is_biscuit_at, puddle, tub }
import ./steps/player {
  advice_shown, carry, clock, color, drag, foot_of_bill, grow, is_in_window, is_paused,
  open_weekday, point_to, press_keys, quit_to_menu, scores, set_window, shrink, too_small,
}
import ./steps/saves { has_stored_bests, lease_text }
import ./steps/tenant { take_lease }

with test_tabs

const grass = point(760, 500)

test "no time passes while the window has no room for the yard" {
  tab = open_weekday("Monday")
  tab.resize(240, 100)
  expect tab.bounding_box(css("canvas")).width == 0.0
  wait(20s)
  tab.resize(900, 640)
  wait(1s)
  expect scores(tab) == ["1:28", "0 of 6", "$0.00", "$0.00"]
}

test "the day waits in a window that's too small to play in, and goes on once there's room" {
  tab = open_weekday("Monday")
  for (width, height) in [(300, 200), (320, 240)] {
    tab.resize(width, height)
    wait(20s)
    expect clock(tab) == "1:29" and advice_shown(tab) == too_small
  }

  tab.resize(320, 320)
  wait(1s)
  expect clock(tab) == "1:28"
  expect advice_shown(tab) == "Biscuit is muddy. Drag Biscuit to a tub."
}

test "in any window, the clock runs just when the yard is 200 pixels long, or the advice says why" {
  set_time_limit(120s)

  // These yards are 199, 200, 199.5 and 201 pixels long.
  var windows: List<(Int, Int)> = [(459, 200), (460, 200), (149, 600), (150, 600)]
  for width in [160, 240, 320, 480] {
    for height in [100, 200, 280, 320, 400] { windows.push((width, height)) }
  }

  tab = open_weekday("Monday")
  var seconds_left = 89
  for (width, height) in windows {
    set_window(tab, width, height)
    wait(1s)
    yard = tab.bounding_box(css("canvas"))
    has_room = max(yard.width, yard.height) >= 200.0
    if has_room { seconds_left -= 1 }
    expect clock(tab) == "1:{(seconds_left - 60).zero_pad(2)}"
    expect tab.is_visible(too_small) == not has_room
    if not has_room {
      expect is_in_window(tab.bounding_box(css(".too-small")), width, height)
    }
  }
}

test "a day that's started in too small a window loses none of its first second" {
  tab = open_weekday("Monday")
  quit_to_menu(tab)
  tab.resize(300, 200)
  wait(200ms)
  tab.click("Open up on Monday")
  wait(5s)
  tab.resize(900, 640)
  wait(900ms)
  expect clock(tab) == "1:30"
  wait(100ms)
  expect clock(tab) == "1:29"
}

test "no key or drag moves a dog while the window is too small, and they do once there's room" {
  tab = open_weekday("Monday")
  shrink(tab)
  press_keys(tab, "n s right down d")
  drag(tab, puddle, grass)
  expect clock(tab) == "1:29"
  grow(tab)
  expect is_biscuit_at(tab, puddle)
  press_keys(tab, "n s")
  expect is_biscuit_at(tab, tub)
}

test "a dog is put down as the window shrinks, and the rest of that drag moves nothing" {
  tab = open_weekday("Monday")
  carry(tab, puddle, grass)
  shrink(tab)
  point_to(tab, tub)
  grow(tab)
  expect advice_shown(tab) == "Biscuit is muddy. Drag Biscuit to a tub."
  point_to(tab, puddle)
  tab.pointer_up()
  expect is_biscuit_at(tab, grass)
}

test "a dog is put down where it was held, even if the yard shrinks to nothing" {
  tab = open_weekday("Monday")
  carry(tab, puddle, point(300, 500))
  tab.resize(240, 100)
  tab.point_at(css("canvas"), 5.0, 5.0)
  tab.pointer_up()
  tab.resize(900, 640)
  expect is_biscuit_at(tab, point(300, 500))
}

type Hold = nothing | by_key | by_mouse

test "however a dog or the umbrella is held as the window shrinks, it stays where it was" {
  set_time_limit(240s)
  (is_umbrella, hold) = (each(false, true), each(Hold.all))
  tab = open_weekday(if is_umbrella { "Tuesday" } else { "Monday" })
  var at = if is_umbrella { point(450, 470) } else { puddle }

  // The umbrella comes after Tuesday's first two dogs.
  for _ in 0..if is_umbrella { 3 } else { 1 } { tab.press("n") }
  match hold {
    :nothing => {}
    :by_key => {
      tab.press("right")
      at.x += 40
    }
    :by_mouse => {
      carry(tab, at, grass)
      at = grass
    }
  }

  shrink(tab)
  press_keys(tab, "up s")
  point_to(tab, at)
  if hold != :by_mouse { tab.pointer_down() }
  point_to(tab, point(100, 560))
  grow(tab)
  point_to(tab, point(100, 100))
  wait(100ms)
  expect tab.count(css("canvas.grabbing")) == 0
  expect if is_umbrella { color(tab, at) == gold } else { is_biscuit_at(tab, at) }
}

test "Pause works in a window that's too small to play in, and so does laying out a morning" {
  tab = take_lease("7")
  tab.resize(240, 120)
  wait(200ms)
  expect tab.bounding_box(css("canvas")).width < 200.0
  before = lease_text(tab)
  press_keys(tab, "n right")
  wait(200ms)
  expect tab.count(css("canvas.grabbing")) == 1
  tab.press("d")
  expect lease_text(tab) != before

  tab.click("Open up")
  shrink(tab)
  tab.press("p")
  expect is_paused(tab)
}

test "a window that shrinks puts the last dog down at the gate, and P then brings the bill" {
  set_time_limit(180s)
  tab = open_weekday("Monday", width: 320, height: 320)
  hold_last_dog_at_gate(tab)
  shrink(tab)
  expect scores(tab)[1] == "6 of 6" and has_stored_bests(tab)
  tab.press("p")
  expect tab.is_visible("Dogs sent home ×6")
}

test "the bill of a day that a shrinking window ended waits for room, and then needs no key" {
  set_time_limit(180s)
  tab = open_weekday("Monday", width: 320, height: 320)
  hold_last_dog_at_gate(tab)
  shrink(tab)
  wait(10s)
  expect scores(tab)[1] == "6 of 6" and foot_of_bill(tab) == [] and advice_shown(tab) == too_small
  tab.resize(320, 320)
  wait(1s)
  expect tab.is_visible("Dogs sent home ×6")
}
