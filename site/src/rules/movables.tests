import ./geometry { point }
import ./layout { Piece }
import ./plan { Plan }
import ./week { Day }

test "a press picks up the nearest piece, if it misses by no more than 16" {
  pieces = [Piece(:tub, point(400, 200)), Piece(:hedge, point(500, 200))]
  movables = Movables.in_layout(Layout(Plan { closing_tick: 0 }, pieces), none)
  for (x, number) in [(338, 0), (449, 0), (451, 1), (560, 1)] {
    expect movables.under(point(x, 200)) == Movable.piece(Size(number))
  }

  expect movables.under(point(337, 200)) is none and movables.under(point(561, 200)) is none
}

test "a day offers its dogs and then its umbrella, and none of its other gear" {
  var shift = Shift(Day.tuesday.plan())
  for _ in 0..60 { shift.advance() }
  shift.apply(:grab(:umbrella))
  movables = Movables.in_shift(shift)
  expect movables.all() == [Movable.item(:dog(0)), :item(:dog(1)), :item(:umbrella)]
  expect movables.held == Movable.item(:umbrella)
  expect movables.under(point(510, 470)) == movables.held
    and movables.under(point(511, 470)) is none
}
