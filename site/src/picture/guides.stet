// What helps the player decide: where a dog should go, and where its spray would land.
import browser
import ../rules/bill { dollars, payment }
import ../rules/dog { Dog }
import ../rules/forecast { Forecast }
import ../rules/geometry { Point, point, rect_around }
import ../rules/plan { gate, yard_height, yard_width }
import ../rules/shift { destinations }
import ../rules/yard { Yard }
import ./brush { Brush, alarm_red, gold, in_picture, ink, white }
import ./clutter { Clutter }

pub fn draw_destinations(brush: Brush, yard: Yard, dog: Dog, time: F64) {
  for at in destinations(yard, dog.need()) {
    brush.at(at, () => {
      brush.pen.set_line_dash([10.0, 12.0])
      brush.pen.line_dash_offset = -time / 2.0
      brush.ring(59.5, white, 5.0)
    })
  }
}

// A streak is red if it ends on a sheet, and gold if it helps to set off another dog.
pub fn draw_forecast(brush: Brush, yard: Yard, forecast: Forecast) {
  for streak in forecast.streaks {
    (color, width) = match streak.target {
      :sheet(_) => (alarm_red, 2.4)
      :dog(number) if forecast.set_off.has(number) => (gold, 3.0)
      else => ("rgb(255 255 255 / 0.6)", 1.4)
    }

    end = brush.place(streak.to)
    brush.line(brush.place(streak.from), end, color, width)
    brush.disc(end.0, end.1, width + 1.8, color)
  }

  for number in forecast.set_off {
    other = yard.dogs[number]
    brush.at(other.at, () => brush.ring(F64(other.breed.radius) + 8.0, gold, 4.0))
  }
}

pub fn draw_price_tag(brush: Brush, edit clutter: Clutter, dog: Dog, forecast: Forecast) {
  // A test can't read the tag, so this says that it has the forecast's own price.
  claim if forecast.damage() > 0 {
    draw_tag(words: "{dog.name} {dollars(-forecast.damage())}") called
  }

  damage = forecast.damage()
  words = if damage > 0 { "{dog.name} {dollars(-damage)}" } else { dog.name }
  color = if damage > 0 { "#ffb9ae" } else { white }
  draw_tag(brush, edit clutter, dog.at, dog.breed.radius, words, color)
}

// Labels the thing that stands at a point.
pub fn draw_tag(
  brush: Brush,
  edit clutter: Clutter,
  at: Point,
  radius: Int,
  words: Str,
  color: Str,
) {
  claim Brush.label(text: words) called and Brush.label.calls.size == 1

  owner = in_picture(at, brush.is_upright)
  width = in_picture(point(yard_width, yard_height), brush.is_upright).x
  gap = radius + 27
  usual =
    point(owner.x.clamp(80, width - 80), if owner.y < 90 { owner.y + gap } else { owner.y - gap })
  half_width = brush.half_width_of(words, 18.0, 5.0)
  wanted = rect_around(usual, half_width, 11)
  frame = clutter.place_tag(wanted, owner, radius)

  // A tag that had to move points at its owner, unless it's on it.
  near_end = frame.nearest(owner)
  if frame != wanted and not near_end.is_within(radius, owner) {
    far_end = owner.toward(near_end, radius * 3 / 4)
    brush.line((F64(near_end.x), F64(near_end.y)), (F64(far_end.x), F64(far_end.y)), ink, 3.0)
  }

  // A minus sign's outline is two dark bars, which read as "=" unless they're lost in a dark plate.
  if words.contains("−") {
    brush.box(F64(frame.left), F64(frame.top), F64(2 * half_width), 22.0, 6.0, ink)
  }

  brush.label(words, F64(frame.left + half_width), F64(frame.top + 11), 18.0, color, edge: 5.0)
}

// What an owner pays floats up from the gate.
pub fn draw_payments(brush: Brush, yard: Yard, time: F64) {
  (x, y) = brush.place(gate)
  for dog in yard.dogs {
    :home(since) = dog.place else continue
    age = (time - F64(since)) / 90.0
    if age >= 1.0 { continue }
    paid = payment(dog)
    brush.faded(
      3.0 - age * 3.0,
      () => brush.label("+{dollars(paid)}", x, y - 50.0 - age * 50.0, 26.0, gold, edge: 6.0),
    )
  }
}
