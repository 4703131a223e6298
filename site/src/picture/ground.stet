// All that lies flat, and the fence round it.
import browser
import math { tau }
import ../rules/geometry { Rect, point }
import ../rules/plan { Plan, door_paving, gate_paving, puddle_radius, yard_height, yard_width }
import ./brush { Brush, ink, scatter, white }

pub fn draw_ground(brush: Brush, plan: Plan, time: F64) {
  (width, height) = brush.place(point(yard_width, yard_height))
  draw_lawn(brush, width, height)
  draw_fence(brush, width, height)
  draw_paving(brush, door_paving, "IN")
  draw_paving(brush, gate_paving, "GATE")
  for at in plan.puddles { brush.at(at, () => draw_puddle(brush, time)) }
  for at in plan.towels { brush.at(at, () => draw_towel(brush)) }
}

fn draw_lawn(brush: Brush, width: F64, height: F64) {
  brush.box(0.0, 0.0, width, height, 0.0, "#93c765")
  for stripe in 0..8 {
    brush.box(F64(stripe) * 128.0, 0.0, 64.0, height, 0.0, "#9bcd6d")
  }

  for tuft in 0..70 {
    (x, y) = (scatter(tuft * 2 + 1) * width, scatter(tuft * 2 + 2) * height)
    if tuft % 4 == 0 {
      brush.cloud(x, y, 5.0, 5.0, "#f3f8dc", lobes: 5)
      brush.disc(x, y, 2.0, "#f2c23c")
    } else {
      brush.line((x - 1.0, y), (x - 4.0, y - 6.0), "#79b04f", 2.0)
      brush.line((x + 2.0, y), (x + 4.0, y - 8.0), "#79b04f", 2.0)
    }
  }
}

fn draw_fence(brush: Brush, width: F64, height: F64) {
  brush.pen.begin_path()
  brush.pen.rect(0, 0, width, height)
  brush.stroke("rgb(40 70 20 / 0.16)", 52.0)
  brush.stroke(ink, 40.0)
  brush.stroke("#c98f58", 36.0)
  brush.stroke("#b57a46", 16.0)
  for post in 0..=12 {
    along = F64(post) * 80.0
    for (x, y) in [(along, 10.0), (along, height - 10.0), (10.0, along), (width - 10.0, along)] {
      is_between_corners = 0.0 < x < width and 0.0 < y < height
      if is_between_corners {
        brush.box(x - 9.0, y - 9.0, 18.0, 18.0, 4.0, "#e0ac72", edge: 2.0)
      }
    }
  }
}

fn draw_paving(brush: Brush, paving: Rect, word: Str) {
  brush.at(point(paving.left + 64, paving.top + 64), () => {
    brush.box(-64.0, -64.0, 128.0, 128.0, 12.0, "#cdbd9c", edge: 2.0)
    for slab in 0..9 {
      brush.box(
        F64(slab % 3) * 41.0 - 60.0,
        F64(slab / 3) * 41.0 - 60.0,
        38.0,
        38.0,
        8.0,
        "#e9dcbf",
      )
    }

    brush.label(word, 0.0, 1.0, 24.0, "#7d6a48")
  })
}

fn draw_puddle(brush: Brush, time: F64) {
  radius = F64(puddle_radius)
  draw_blob(brush, radius + 6.0, "#8d7144")
  draw_blob(brush, radius - 3.0, "#7fa9a8")
  draw_blob(brush, radius - 22.0, "#8db9bd")
  for ripple in 0..2 {
    spread = (time / 200.0 + F64(ripple) / 2.0).floor_mod(1.0)
    brush.ring(10.0 + spread * 66.0, "rgb(255 255 255 / {0.45 * (1.0 - spread)})", 2.0)
  }
}

fn draw_blob(brush: Brush, radius: F64, color: Str) {
  brush.pen.begin_path()
  for corner in 0..60 {
    angle = F64(corner) * tau / 60.0
    reach = radius + 4.0 * (angle * 3.0).sin() + 3.0 * (angle * 5.0 + 1.0).sin()
    brush.pen.line_to(angle.cos() * reach, angle.sin() * reach)
  }

  brush.paint(color, 0.0)
}

pub fn draw_towel(brush: Brush) {
  for tassel in 0..9 {
    y = F64(tassel) * 8.0 - 32.0
    brush.line((-51.0, y), (51.0, y), white, 3.0)
  }

  brush.box(-45.0, -38.0, 90.0, 76.0, 5.0, "#f5866b", edge: 2.0)
  for x in [-35.0, -22.0, 15.0, 28.0] { brush.box(x, -37.0, 7.0, 74.0, 0.0, "#ffe9d2") }
}
