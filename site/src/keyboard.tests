// Playing a day by the keys. test/layouts.py tries other keyboards.
import test_tabs { becomes_true, wait }
import ./picture/brush { gold }
import ./rules/geometry { point }
import ./rules/plan { gate }
import ./steps/monday { is_biscuit_at, puddle }
import ./steps/player {
  advice_shown, carry, color, has_empty_tub, is_paused, open_weekday, point_to, press_keys, scores,
}

with test_tabs

test "README.md's example sends Biscuit home with his tip, for a quick player or a slow one" {
  set_time_limit(120s)
  (delay, reaction) = each((100ms, 0s), (2s, 1s), (5s, 2s))
  tab = open_weekday("Monday", time: delay, width: 320, height: 320)
  press_keys(tab, "n s")
  for advice in ["Biscuit is clean", "Biscuit is clean and dry"] {
    expect becomes_true(10s, () => advice_shown(tab).starts_with(advice))
    wait(reaction)
    tab.press("s")
  }

  expect scores(tab)[1..3] == ["1 of 6", "$11.00"]
}

test "a dog can be washed by the keys alone, and pressing one twice does no harm" {
  tab = open_weekday("Monday")
  tab.press("n")
  for pause in [5s, 4s, 0s] {
    for _ in 0..2 { tab.press("s") }
    wait(pause)
  }

  expect scores(tab) == ["1:20", "1 of 6", "$11.00", "$0.00"]
  tab.press("p")
  expect is_paused(tab)
  tab.press("escape")
  expect not is_paused(tab)
}

test "S doesn't move the umbrella, and N comes round from it to the first dog" {
  tab = open_weekday("Tuesday")
  press_keys(tab, "n n n s")
  wait(100ms)
  (umbrella, first_tub) = (point(450, 470), point(430, 320))
  expect color(tab, umbrella) == gold
    and has_empty_tub(tab, first_tub)
    and has_empty_tub(tab, point(530, 320))
  expect advice_shown(tab) == "Biscuit is muddy. Drag Biscuit to a tub."
  press_keys(tab, "n s")
  expect advice_shown(tab) == "Moose is muddy. Drag Moose to a tub."
  expect not has_empty_tub(tab, first_tub) and has_empty_tub(tab, point(530, 320))
}

test "a held arrow carries a dog down the screen, whichever way up the yard is" {
  (width, end) = each((900, point(215, 440)), (390, point(335, 320)))
  tab = open_weekday("Monday", width: width)
  tab.press("n")
  tab.key_down("down")
  for _ in 0..2 { tab.key_repeat("down") }
  tab.key_up("down")
  tab.press("d")
  expect is_biscuit_at(tab, end)
}

test "the keys can carry the umbrella past Thursday's tubs" {
  tab = open_weekday("Thursday", time: 200ms)
  for _ in 0..2 { tab.press("n") }
  for _ in 0..15 { tab.press("right") }
  wait(200ms)

  // It has purple panels, and ends up on one side of the gate or the other.
  expect List.filled_by(24, n => point(875, 170 + n * 13)).any(at => color(tab, at) == "#7a5cd6")
}

test "a dog that was chosen by key is forgotten when the day starts over" {
  tab = open_weekday("Monday")
  wait(12s)
  press_keys(tab, "n n p")
  tab.click("Start over")
  press_keys(tab, "s left")
  wait(1.2s)
  expect is_biscuit_at(tab, puddle)

  // It was Moose, who now comes in again.
  wait(12s)
  tab.press("left")
  expect advice_shown(tab) == "Biscuit is muddy. Drag Biscuit to a tub."
}

type Habit = idle | choose | carry_by_key | drag_by_mouse

test "the controls start afresh each day, whatever they were doing the day before" {
  set_time_limit(120s)
  tab = open_weekday("Tuesday")
  match each(Habit.all) {
    :idle => {}
    :choose => for _ in 0..each(1..=3) { tab.press("n") }
    :carry_by_key => press_keys(tab, "n left")
    :drag_by_mouse => carry(tab, puddle, point(800, 520))
  }

  tab.press("p")
  tab.press_in("Start over", "enter")
  wait(1.4s)

  // The first dog is picked up, and doesn't follow the pointer to the gate.
  press_keys(tab, "n down")
  point_to(tab, gate)
  expect advice_shown(tab) == "Put Biscuit in a tub."
}
