// What helps the player decide: where a dog should go, and where its spray would land.
import browser
import ../rules/bill { dollars, payment }
import ../rules/dog { Dog }
import ../rules/forecast { Forecast }
import ../rules/geometry { Point, point }
import ../rules/plan { gate, yard_height, yard_width }
import ../rules/shift { destinations }
import ../rules/yard { Yard }
import ./brush { Brush, alarm_red, gold, white }

pub fn draw_destinations(brush: Brush, yard: Yard, dog: Dog, time: F64) {
  for at in destinations(yard, dog.need()) {
    brush.at(at, () => {
      brush.pen.set_line_dash([10.0, 12.0])
      brush.pen.line_dash_offset = -time / 2.0
      brush.ring(59.5, white, 5.0)
    })
  }
}

// A streak is red if it ends on a sheet, and gold if it helps to set off another dog.
pub fn draw_forecast(brush: Brush, yard: Yard, forecast: Forecast) {
  for streak in forecast.streaks {
    (color, width) = match streak.target {
      :sheet(_) => (alarm_red, 2.4)
      :dog(number) if forecast.set_off.has(number) => (gold, 3.0)
      else => ("rgb(255 255 255 / 0.6)", 1.4)
    }

    end = brush.place(streak.to)
    brush.line(brush.place(streak.from), end, color, width)
    brush.disc(end.0, end.1, width + 1.8, color)
  }

  for number in forecast.set_off {
    other = yard.dogs[number]
    brush.at(other.at, () => brush.ring(F64(other.breed.radius) + 8.0, gold, 4.0))
  }
}

pub fn draw_price_tag(brush: Brush, dog: Dog, forecast: Forecast) {
  damage = forecast.damage()
  words = if damage > 0 { "{dog.name} {dollars(-damage)}" } else { dog.name }
  draw_tag(brush, dog.at, dog.breed.radius, words, if damage > 0 { "#ffb9ae" } else { white })
}

// Labels the thing that stands at a point.
pub fn draw_tag(brush: Brush, at: Point, radius: Int, words: Str, color: Str) {
  (x, y) = brush.place(at)
  (width, _) = brush.place(point(yard_width, yard_height))
  gap = F64(radius) + 27.0
  line = if y < 90.0 { y + gap } else { y - gap }
  brush.label(words, x.clamp(80.0, width - 80.0), line, 18.0, color, edge: 5.0)
}

// What an owner pays floats up from the gate.
pub fn draw_payments(brush: Brush, yard: Yard, time: F64) {
  (x, y) = brush.place(gate)
  for dog in yard.dogs {
    :home(since) = dog.place else continue
    age = (time - F64(since)) / 90.0
    if age >= 1.0 { continue }
    paid = payment(dog)
    brush.faded(
      3.0 - age * 3.0,
      () => brush.label("+{dollars(paid)}", x, y - 50.0 - age * 50.0, 26.0, gold, edge: 6.0),
    )
  }
}
