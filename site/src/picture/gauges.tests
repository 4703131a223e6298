import ../rules/dog { Breed }
import ../rules/geometry { Point }
import ../rules/plan { lawn }

// The frames of some dogs that all sit on one spot.
fn heap(count: Int, breed: Breed, at: Point, is_upright: Bool) -> List<Rect> {
  var frames = List<Rect>()
  for _ in 0..count {
    frames.push(frame_for(Dog("Rex", breed, at, :grass), is_upright, frames, []))
  }

  frames
}

test "a gauge is at its dog's feet, or else higher on the dog, or else as near as it can be" {
  frames = heap(3, :pug, point(100, 200), false)
  expect frames == [230, 212, 248].map(y => rect_around(point(100, y), 29, 9))
}

test "no marks can push a gauge off its dog" (breed: Breed, spots: List<(i8, i8)>) {
  marks = spots.map(((x, y)) => rect_around(point(300 + Int(x) / 2, 300 + Int(y) / 2), 10, 8))
  frame = frame_for(Dog("Rex", breed, point(300, 300), :grass), each(false, true), [], marks)
  expect frame.left + frame.right == 600
  expect 300 <= (frame.top + frame.bottom) / 2 <= 302 + breed.radius
}

test "the gauges of twenty dogs in a corner all stay in the picture" {
  (breed, is_upright) = (each(Breed.all), each(false, true))
  corner = lawn.shrunk(breed.radius).nearest(point(each(0, 960), each(0, 640)))
  (width, height) = if is_upright { (640, 960) } else { (960, 640) }
  for frame in heap(20, breed, corner, is_upright) {
    expect 0 <= frame.left and frame.right <= width and 0 <= frame.top and frame.bottom <= height
  }
}
