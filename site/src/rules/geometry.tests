const square = Rect { left: 10, top: 10, right: 30, bottom: 30 }

test "a shape includes its edge, and nothing beyond it" {
  disc = Shape.disc(point(0, 0), 5)
  expect disc.has(point(3, 4)) and not disc.has(point(4, 4))
  expect Shape.inside(square).has(point(30, 10)) and not Shape.inside(square).has(point(31, 10))
  expect Shape.outside(square).has(point(31, 10)) and not Shape.outside(square).has(point(30, 10))
}

test "a disc can sit close to a corner without touching it" {
  expect Shape.inside(square).touches(point(33, 34), 5)
  expect not Shape.inside(square).touches(point(34, 34), 5)
  expect Shape.outside(square).touches(point(14, 20), 5)
  expect not Shape.outside(square).touches(point(15, 20), 5)
}

test "strides end exactly on their goal" (x: i8, y: i8) {
  var at = point(0, 0)
  for _ in 0..100 { at = at.toward(point(x, y), 3) }
  expect at == point(x, y)
}

fn small_shape(is_disc: Bool, at: Point) -> Shape {
  if is_disc { :disc(at, 5) } else { :inside(rect_around(at, 5, 5)) }
}

test "shapes that touch meet, and a unit further apart they don't" {
  (a, b) = (each(false, true), each(false, true))
  expect small_shape(a, point(0, 0)).meets(small_shape(b, point(10, 0)))
  expect not small_shape(a, point(0, 0)).meets(small_shape(b, point(11, 0)))
  expect small_shape(a, point(0, 0)).meets(small_shape(b, point(10, 10))) == not (a or b)
  expect small_shape(a, point(14, 20)).meets(:outside(square))
  expect not Shape.outside(square).meets(small_shape(a, point(15, 20)))
}
