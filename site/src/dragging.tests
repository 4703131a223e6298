// Playing a day by mouse or by finger.
import test_tabs { css, wait }
import ./picture/brush { gold }
import ./rules/geometry { point }
import ./rules/plan { gate }
import ./steps/monday { puddle, towel, tub, wash }
import ./steps/player {
  advice_shown, carry, choose_weekday, color, drag, on_canvas, open_weekday, quit_to_menu, scores,
}

with test_tabs

test "a dog that's dragged from tub to towel to gate pays its fee and a tip" {
  tab = open_weekday("Monday")
  wash(tab, puddle, 5s, 4s)
  expect scores(tab) == ["1:20", "1 of 6", "$11.00", "$0.00"]
}

test "the gate turns away a muddy dog" {
  tab = open_weekday("Monday")
  drag(tab, puddle, gate)
  expect scores(tab)[1] == "0 of 6"
}

test "the advice leads a new player through a whole wash" {
  tab = open_weekday("Monday")
  for (before, from, during, to) in [
    ("Biscuit is muddy. Drag Biscuit to a tub.", puddle, "Put Biscuit in a tub.", tub),
    (
      "Biscuit is clean. Out of the tub, before that coat overflows!",
      tub,
      "Put Biscuit on a towel.",
      towel,
    ),
    ("Biscuit is clean and dry. Off to the gate!", towel, "Take Biscuit to the gate.", gate),
  ] {
    expect advice_shown(tab) == before
    carry(tab, from, to)
    expect advice_shown(tab) == during
    tab.pointer_up()
    wait(5s)
  }
}

test "on a phone, a wash survives a second finger and an interrupted touch" {
  tab = open_weekday("Monday", width: 390, height: 800)
  for (from, to) in [(puddle, tub), (tub, towel), (towel, gate)] {
    (start, end) = (on_canvas(tab, from), on_canvas(tab, to))
    tab.finger_down(css("canvas"), start.0, start.1)
    tab.finger_down(css("canvas"), start.0, start.1, finger: 2)
    tab.finger_up(finger: 2)
    tab.finger_move(css("canvas"), end.0, end.1)
    if to == towel { tab.cancel_touch() } else { tab.finger_up() }
    wait(4.7s)
  }

  expect scores(tab)[1] == "1 of 6" and not tab.overflows_horizontally(css("html"))
}

test "the umbrella can be dragged, even after a day without one was abandoned" {
  tab = open_weekday("Monday")
  quit_to_menu(tab)
  choose_weekday(tab, "Tuesday")
  drag(tab, point(450, 470), point(820, 520))
  wait(200ms)
  expect color(tab, point(820, 520)) == gold and color(tab, point(450, 470)) != gold
}
