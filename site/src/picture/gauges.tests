import ../rules/dog { Breed }
import ../rules/geometry { Point }
import ../rules/plan { lawn }

// The frames of some dogs that all sit on one spot.
fn heap(count: Int, breed: Breed, at: Point, is_upright: Bool) -> List<Rect> {
  var frames = List<Rect>()
  for _ in 0..count {
    frames.push(frame_for(Dog("Rex", breed, at, :grass), is_upright, frames))
  }

  frames
}

test "a gauge is at its dog's feet, and moves no further than it has to" {
  frames = heap(3, :pug, point(100, 200), false)
  expect frames == [230, 252, 208].map(y => rect_around(point(100, y), 31, 11))
}

test "the gauges of twenty dogs in a corner all stay in the picture" {
  (breed, is_upright) = (each(Breed.all), each(false, true))
  corner = lawn.shrunk(breed.radius).nearest(point(each(0, 960), each(0, 640)))
  (width, height) = if is_upright { (640, 960) } else { (960, 640) }
  for frame in heap(20, breed, corner, is_upright) {
    expect 0 <= frame.left and frame.right <= width and 0 <= frame.top and frame.bottom <= height
  }
}
