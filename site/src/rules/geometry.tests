const square = Rect { left: 10, top: 10, right: 30, bottom: 30 }

test "a shape includes its edge, and nothing beyond it" {
  disc = Shape.disc(point(0, 0), 5)
  expect disc.has(point(3, 4)) and not disc.has(point(4, 4))
  expect Shape.inside(square).has(point(30, 10)) and not Shape.inside(square).has(point(31, 10))
  expect Shape.outside(square).has(point(31, 10)) and not Shape.outside(square).has(point(30, 10))
}

test "a disc can sit close to a corner without touching it" {
  expect Shape.inside(square).touches(point(33, 34), 5)
  expect not Shape.inside(square).touches(point(34, 34), 5)
  expect Shape.outside(square).touches(point(14, 20), 5)
  expect not Shape.outside(square).touches(point(15, 20), 5)
}

test "strides end exactly on their goal" (x: i8, y: i8) {
  var at = point(0, 0)
  for _ in 0..100 { at = at.toward(point(x, y), 3) }
  expect at == point(x, y)
}
