// The gauges that show each dog's wetness and limit, and the rings that show a wind-up.
import browser
import ../rules/coat { Coat }
import ../rules/dog { Dog }
import ../rules/geometry { Rect, point, rect_around }
import ../rules/plan { yard_height, yard_width }
import ../rules/yard { Yard }
import ./brush { Brush, alarm_red, gold, in_picture, ink, white }
import ./dogs { wind_up_share }

const ring_offset = 10
const ring_width = 10

// How far a ring reaches beyond its dog.
pub const ring_reach = ring_offset + ring_width / 2

pub data Gauge { coat: Coat, frame: Rect }

pub fn draw_rings(brush: Brush, yard: Yard, time: F64) {
  // Wherever a dog is, it has a ring just when it's past its limit.
  claim every dog in yard.dogs {
    dog.coat.wetness <= dog.coat.limit or draw_ring(dog: dog) called
  }

  claim before draw_ring(_, dog, _) { dog.coat.wetness > dog.coat.limit }

  // However the dogs are piled up, no ring covers the red of another.
  claim before Brush.ring(color: color) {
    color == alarm_red or Brush.ring(color: alarm_red) never called
  }

  for dog in yard.dogs {
    if dog.coat.wind_up is none { continue }
    brush.at(dog.at, () => brush.ring(ring_radius(dog), white, F64(ring_width)))
  }

  for dog in yard.dogs {
    if wind_up_share(dog.coat, time) is some(share) { draw_ring(brush, dog, share) }
  }
}

fn ring_radius(dog: Dog) -> F64 { F64(dog.breed.radius + ring_offset) }

fn draw_ring(brush: Brush, dog: Dog, share: F64) {
  claim Brush.at(at: dog.at) called and Brush.ring(color: alarm_red, share: share) called

  brush.at(dog.at, () => brush.ring(ring_radius(dog), alarm_red, 7.0, share: share))
}

// The gauges go over everything else, but keep off the `marks` in the picture where they can.
pub fn draw_gauges(brush: Brush, yard: Yard, marks: [Rect] = []) {
  // Wherever a dog is, it has a gauge, which is never off to one side of it.
  claim every dog in yard.dogs {
    dog.place is :home(_) or any draw_gauge(_, coat, frame) returned _ {
      coat == dog.coat and is_in_line(frame, dog, brush.is_upright)
    }
  }

  // However the dogs are piled up, no gauge covers another.
  claim before draw_gauge(_, _, frame) {
    every draw_gauge(_, _, earlier) returned _ { are_apart(frame, earlier) }
  }

  gauges = gauges_for(yard, brush.is_upright, marks: marks)
  for nth, gauge in gauges {
    invariant every drawn in gauges[..nth] {
      draw_gauge(coat: drawn.coat, frame: drawn.frame) returned _
    }

    invariant every draw_gauge(_, _, frame) returned _ {
      any drawn in gauges[..nth] { drawn.frame == frame }
    }

    draw_gauge(brush, gauge.coat, gauge.frame)
  }
}

pub fn gauges_for(yard: Yard, is_upright: Bool, marks: [Rect] = []) -> List<Gauge> {
  claim every dog in yard.dogs {
    dog.place is :home(_) or any gauge in result {
      gauge.coat == dog.coat and is_in_line(gauge.frame, dog, is_upright)
    }
  }

  claim every later, gauge in result {
    every earlier in 0..later { are_apart(gauge.frame, result[earlier].frame) }
  }

  var gauges = List<Gauge>()
  for dog in yard.dogs {
    if dog.is_home() { continue }
    taken = gauges.map(gauge => gauge.frame)
    gauges.push(Gauge { coat: dog.coat, frame: frame_for(dog, is_upright, taken, marks) })
  }

  gauges
}

spec fn is_in_line(frame: Rect, dog: Dog, is_upright: Bool) -> Bool {
  frame.left + frame.right == 2 * if is_upright { dog.at.y } else { dog.at.x }
}

spec fn are_apart(a: Rect, b: Rect) -> Bool {
  a.right <= b.left or b.right <= a.left or a.bottom <= b.top or b.bottom <= a.top
}

// Where in the picture the bar of a dog's gauge goes. It starts at the dog's feet, and rises as far
// as its middle to find room. It strays further to clear what's `taken`, but not for a mere mark,
// since it might then seem to be another dog's.
fn frame_for(dog: Dog, is_upright: Bool, taken: [Rect], marks: [Rect]) -> Rect {
  claim is_in_line(result, dog, is_upright)
  claim every other in taken { are_apart(result, other) }

  center = in_picture(dog.at, is_upright)
  feet = center.y + dog.breed.radius + 2

  // An upright screen is usually a phone, where the figures need to be larger.
  (half_width, half_height) = if is_upright { (34, 11) } else { (29, 9) }
  for y in reverse center.y..=feet {
    frame = rect_around(point(center.x, y), half_width, half_height)
    if is_clear(frame, taken) and is_clear(frame, marks) { return frame }
  }

  height = in_picture(point(yard_width, yard_height), is_upright).y
  var distance = 0
  loop {
    for y in [feet + distance, feet - distance] {
      frame = rect_around(point(center.x, y), half_width, half_height)

      // It only leaves the picture if there's no room anywhere from top to bottom.
      is_allowed = (0 <= frame.top and frame.bottom <= height) or distance > height
      if is_allowed and is_clear(frame, taken) { return frame }
    }

    distance += 1
  }
}

fn is_clear(frame: Rect, others: [Rect]) -> Bool { not others.any(other => frame.overlaps(other)) }

fn draw_gauge(brush: Brush, coat: Coat, frame: Rect) {
  // The figures are the very ones that decide when the coat shakes.
  claim Brush.label(text: "{coat.wetness}/{coat.limit}") called and Brush.label.calls.size == 1

  is_over = coat.wetness > coat.limit
  color = if is_over { alarm_red } else if coat.is_brimming() { gold } else { "#8fd3fa" }
  scale = F64(frame.right - frame.left) / 58.0
  brush.moved(F64(frame.left + frame.right) / 2.0, F64(frame.top + frame.bottom) / 2.0, () => {
    brush.pen.scale(scale, scale)
    brush.box(-29.0, -9.0, 58.0, 18.0, 9.0, white, edge: 4.0)
    brush.pen.clip()
    brush.paint(white, 0.0)
    brush.box(-29.0, -9.0, 58.0 * F64(coat.wetness) / F64(coat.limit), 18.0, 0.0, color)
    brush.label("{coat.wetness}/{coat.limit}", 0.0, 1.0, 14.0, if is_over { white } else { ink })
  })
}
