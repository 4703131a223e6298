// A few outlined shapes, from which the whole picture is made.
import browser
import math { tau }
import ../rules/geometry { Point, Rect, point }

pub const ink = "#3d2f2a"
pub const white = "#fffdf7"
pub const water_blue = "#2e9be6"
pub const mud_brown = "#7a4f2a"
pub const alarm_red = "#e23d2e"
pub const gold = "#ffc53d"

// On an upright screen the yard's x and y are swapped, while what stands in it stays right way up.
pub data Brush { pen: CanvasRenderingContext2D, is_upright: Bool }

pub fn in_picture(at: Point, is_upright: Bool) -> Point {
  if is_upright { point(at.y, at.x) } else { at }
}

pub fn Brush.place(self, at: Point) -> (F64, F64) {
  placed = in_picture(at, @is_upright)
  (F64(placed.x), F64(placed.y))
}

pub fn Brush.size_of(self, rect: Rect) -> (F64, F64) {
  @place(point(rect.right - rect.left, rect.bottom - rect.top))
}

// Draws with the origin at a point of the yard.
pub fn Brush.at(self, at: Point, draw: fn()) {
  (x, y) = @place(at)
  @moved(x, y, draw)
}

// Whatever `draw` sets on the pen is undone afterward.
pub fn Brush.moved(self, x: F64, y: F64, draw: fn()) {
  @pen.save()
  @pen.translate(x, y)
  draw()
  @pen.restore()
}

pub fn Brush.faded(self, opacity: F64, draw: fn()) {
  @pen.save()
  @pen.global_alpha = opacity.clamp(0.0, 1.0)
  draw()
  @pen.restore()
}

// `edge` is the width of a shape's outline.
pub fn Brush.oval(
  self,
  x: F64,
  y: F64,
  half_width: F64,
  half_height: F64,
  color: Str,
  edge: F64 = 0.0,
) {
  @pen.begin_path()
  @pen.ellipse(x, y, half_width, half_height, 0, 0, tau)
  @paint(color, edge)
}

pub fn Brush.disc(self, x: F64, y: F64, radius: F64, color: Str, edge: F64 = 0.0) {
  @oval(x, y, radius, radius, color, edge)
}

pub fn Brush.box(
  self,
  x: F64,
  y: F64,
  width: F64,
  height: F64,
  corner: F64,
  color: Str,
  edge: F64 = 0.0,
) {
  @pen.begin_path()
  @pen.round_rect(x, y, width, height, corner)
  @paint(color, edge)
}

// An oval whose outline bulges in lobes, for fur, foam and puddles.
pub fn Brush.cloud(
  self,
  x: F64,
  y: F64,
  half_width: F64,
  half_height: F64,
  color: Str,
  edge: F64 = 0.0,
  lobes: Int = 9,
) {
  turn = tau / F64(lobes)
  @pen.begin_path()
  @pen.move_to(x + half_width * 0.9, y)
  for lobe in 1..=lobes {
    (middle, end) = ((F64(lobe) - 0.5) * turn, F64(lobe) * turn)
    @pen.quadratic_curve_to(
      x + middle.cos() * half_width * 1.22,
      y + middle.sin() * half_height * 1.22,
      x + end.cos() * half_width * 0.9,
      y + end.sin() * half_height * 0.9,
    )
  }

  @paint(color, edge)
}

// Fills and outlines the pen's current path.
pub fn Brush.paint(self, color: Str, edge: F64) {
  @pen.fill_style = color
  @pen.fill()
  if edge > 0.0 { @stroke(ink, edge) }
}

pub fn Brush.stroke(self, color: Str, width: F64) {
  @pen.stroke_style = color
  @pen.line_width = width
  @pen.stroke()
}

pub fn Brush.line(self, from: (F64, F64), to: (F64, F64), color: Str, width: F64) {
  @pen.begin_path()
  @pen.move_to(from.0, from.1)
  @pen.line_to(to.0, to.1)
  @stroke(color, width)
}

// A share of a circle round the origin, clockwise from the top.
pub fn Brush.ring(self, radius: F64, color: Str, width: F64, share: F64 = 1.0) {
  @pen.begin_path()
  @pen.arc(0, 0, radius, -tau / 4.0, tau * (share - 0.25))
  @stroke(color, width)
}

pub fn Brush.label(self, text: Str, x: F64, y: F64, size: F64, color: Str, edge: F64 = 0.0) {
  @pen.font = font_of(size)
  @pen.text_align = :center
  @pen.text_baseline = :middle
  if edge > 0.0 {
    @pen.stroke_style = ink
    @pen.line_width = edge
    @pen.stroke_text(text, x, y)
  }

  @pen.fill_style = color
  @pen.fill_text(text, x, y)
}

// How far a label reaches on each side of its middle.
pub fn Brush.half_width_of(self, text: Str, size: F64, edge: F64) -> Int {
  @pen.font = font_of(size)
  ((@pen.measure_text(text).width + edge) / 2.0).ceil().to_int_clamped()
}

fn font_of(size: F64) -> Text {
  "bold {size}px ui-rounded, 'Trebuchet MS', Arial, sans-serif"
}

// A number from 0 up to 1 that looks random, and is the same in every frame.
pub fn scatter(seed: Int) -> F64 {
  ((F64(seed % 9973) * 12.9898).sin() * 43758.5453).floor_mod(1.0)
}
