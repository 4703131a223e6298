// The replay's picture, which closes in on the chain and draws who set off whom.
import browser
import ../rules/coat { wind_up_ticks }
import ../rules/geometry { Rect, point, rect_around }
import ../rules/plan { yard_height, yard_width }
import ../rules/replay { Link, Replay, Splash }
import ./brush { Brush, gold, in_picture, ink }
import ./gauges { draw_gauges, draw_rings }
import ./scene { draw_yard }

const closest_zoom = 1.4
const room_for_spray = 200.0

// An arrow lasts for the wind-up that it caused, so that a long chain doesn't become a tangle.
const arrow_ticks = F64(wind_up_ticks)

pub fn draw_replay(brush: Brush, replay: Replay, time: F64) {
  claim draw_rings(yard: replay.shift.yard) called and draw_gauges(yard: replay.shift.yard) called

  yard = replay.shift.yard
  (x, y, radius) = close_in(brush, replay)
  draw_yard(brush, yard, time)
  darken_beyond(brush, x, y, radius)
  draw_rings(brush, yard, time)

  // The gauges make way for each arrow's head, and each badge's number.
  var marks = List<Rect>()
  for index, link in replay.links {
    if link.start() >= yard.tick { continue }
    freshness = 1.0 - (time - F64(link.start())) / arrow_ticks
    if link.splash is some(splash) and freshness > 0.0 {
      brush.faded(freshness * 4.0, () => draw_arrow(brush, splash))
      head = splash.to.toward(splash.from, 9)
      marks.push(rect_around(in_picture(head, brush.is_upright), 8, 8))
    }

    dog = yard.dogs[link.shake.dog]
    if dog.is_home() { continue }
    offset = dog.breed.radius * 85 / 100
    badge = point(dog.at.x - offset, dog.at.y - offset)
    brush.at(badge, () => draw_badge(brush, index + 1))
    marks.push(rect_around(in_picture(badge, brush.is_upright), 10, 8))
  }

  draw_gauges(brush, yard, marks: marks)
}

// Zooms to fit the chain's dogs and where they shake, and returns a circle round those.
fn close_in(brush: Brush, replay: Replay) -> (F64, F64, F64) {
  places = replay.places().map(at => brush.place(at))
  (x, half_width) = span(places.map(place => place.0))
  (y, half_height) = span(places.map(place => place.1))
  (width, height) = brush.place(point(yard_width, yard_height))
  zoom = (min(width / half_width, height / half_height) / 2.0).clamp(1.0, closest_zoom)
  brush.pen.translate(
    (width / 2.0 - x * zoom).clamp(width - width * zoom, 0.0),
    (height / 2.0 - y * zoom).clamp(height - height * zoom, 0.0),
  )
  brush.pen.scale(zoom, zoom)
  (x, y, max(half_width, half_height))
}

// The middle of some coordinates, and how far to look on each side of it.
fn span(coordinates: [F64]) -> (F64, F64) {
  var low = coordinates[0], high = coordinates[0]
  for coordinate in coordinates { (low, high) = (min(low, coordinate), max(high, coordinate)) }
  ((low + high) / 2.0, (high - low) / 2.0 + room_for_spray)
}

fn darken_beyond(brush: Brush, x: F64, y: F64, radius: F64) {
  dusk = brush.pen.create_radial_gradient(x, y, radius * 0.7, x, y, radius * 1.6)
  dusk.add_color_stop(0, "rgb(20 30 60 / 0)")
  dusk.add_color_stop(1, "rgb(20 30 60 / 0.55)")
  brush.pen.fill_style = dusk
  brush.pen.fill_rect(0, 0, yard_width, yard_width)
}

// The arrow's tip is where the drop struck.
fn draw_arrow(brush: Brush, splash: Splash) {
  (from, to) = (brush.place(splash.from), brush.place(splash.to))
  length = max((to.0 - from.0).hypot(to.1 - from.1) - 24.0, 24.0)
  brush.moved(to.0, to.1, () => {
    brush.pen.rotate((to.1 - from.1).atan2(to.0 - from.0))
    brush.pen.begin_path()
    for (x, y) in [
      (0.0, 0.0),
      (-17.0, 12.0),
      (-17.0, 5.0),
      (-length, 2.5),
      (-length, -2.5),
      (-17.0, -5.0),
      (-17.0, -12.0),
    ] {
      brush.pen.line_to(x, y)
    }

    brush.pen.close_path()
    brush.paint(gold, 2.0)
  })
}

fn draw_badge(brush: Brush, number: Int) {
  brush.disc(0.0, 0.0, 14.0, gold, edge: 2.0)
  brush.label("{number}", 0.0, 1.0, if number < 100 { 17.0 } else { 13.0 }, ink)
}
