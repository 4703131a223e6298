// Puts the picture together. Its time is in ticks, with a fraction for smooth slow motion.
import browser
import ./water { draw_spray, draw_stains, draw_wet_grass }
import ../rules/gear { Gear }
import ../rules/geometry { Point, point, rect_around, rounded }
import ../rules/plan { yard_width }
import ../rules/yard { Yard }
import ./brush { Brush }
import ./dogs { draw_dogs }
import ./ground { draw_ground, draw_towel }
import ./props { draw_hedge, draw_sheet, draw_tub, draw_umbrella }

// A drag can go far over the fence, where it makes no difference how far.
const surroundings = rect_around(point(0, 0), 2 * yard_width, 2 * yard_width)

// Gives the canvas a pixel for each of the screen's, and returns a brush that works in yard units.
pub fn brush_for(canvas: HTMLCanvasElement) -> Brush? {
  density = min(window.device_pixel_ratio, 2.0)
  width = rounded(F64(canvas.client_width) * density)
  height = rounded(F64(canvas.client_height) * density)
  if width == 0 or height == 0 { return none }
  if canvas.width != width or canvas.height != height {
    canvas.width = width
    canvas.height = height
  }

  pen = try canvas.get_context("2d")
  scale = F64(max(width, height)) / F64(yard_width)
  pen.set_transform(scale, 0, 0, scale, 0, 0)
  pen.line_cap = :round
  pen.line_join = :round
  Brush { pen, is_upright: height > width }
}

// The point of the yard that's under a pointer on the canvas, unless that has no size.
pub fn yard_point(event: PointerEvent) -> Point? {
  // Whatever the browser reports, the rules get a point that they can measure without overflow.
  claim if result is some(at) { at.x.abs() <= 10_000 and at.y.abs() <= 10_000 }

  if event.width == 0.0 or event.height == 0.0 { return none }
  scale = F64(yard_width) / max(event.width, event.height)
  (x, y) = (rounded(event.x * scale), rounded(event.y * scale))
  surroundings.nearest(if event.height > event.width { point(y, x) } else { point(x, y) })
}

pub fn draw_yard(brush: Brush, yard: Yard, time: F64) {
  draw_ground(brush, yard.plan, time)
  draw_wet_grass(brush, yard.ledger, time)
  for number, sheet in yard.plan.sheets { draw_sheet(brush, sheet, number, time) }
  draw_stains(brush, yard, time)
  for at in yard.plan.tubs { brush.at(at, () => draw_tub(brush, time)) }
  for at in yard.plan.hedges { brush.at(at, () => draw_hedge(brush)) }
  if yard.umbrella is some(at) { brush.at(at, () => draw_umbrella(brush)) }
  draw_dogs(brush, yard, time)
  draw_spray(brush, yard, time)
}

pub fn draw_gear(brush: Brush, gear: Gear) {
  match gear {
    :tub => draw_tub(brush, 0.0)
    :towel => draw_towel(brush)
    :umbrella => draw_umbrella(brush)
    :hedge => draw_hedge(brush)
  }
}
