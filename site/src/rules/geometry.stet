// The rules measure the yard in whole units, so that a day plays out the same way every time.
import json { Json }
import ./specs/paths { is_near }

pub data Point { x: Int, y: Int }
pub Point is Json

pub fn point(x: Int, y: Int) -> Point { Point { x, y } }

pub fn Point.squared_distance(self, other: Point) -> Int {
  (@x - other.x) * (@x - other.x) + (@y - other.y) * (@y - other.y)
}

pub fn Point.is_within(self, distance: Int, other: Point) -> Bool {
  @squared_distance(other) <= distance * distance
}

// Takes one stride toward the goal, and stops on it.
pub fn Point.toward(self, goal: Point, stride: Int) -> Point {
  if @is_within(stride, goal) { return goal }
  share = F64(stride) / F64(@squared_distance(goal)).sqrt()
  point(@x + rounded(F64(goal.x - @x) * share), @y + rounded(F64(goal.y - @y) * share))
}

pub fn Point.along(self, angle: F64, distance: Int) -> Point {
  point(@x + rounded(angle.cos() * F64(distance)), @y + rounded(angle.sin() * F64(distance)))
}

pub fn rounded(number: F64) -> Int { number.round().to_int_clamped() }

// A rectangle includes its edges.
pub data Rect { left: Int, top: Int, right: Int, bottom: Int }

pub fn rect_around(center: Point, half_width: Int, half_height: Int) -> Rect {
  Rect {
    left: center.x - half_width,
    top: center.y - half_height,
    right: center.x + half_width,
    bottom: center.y + half_height,
  }
}

pub fn Rect.has(self, at: Point) -> Bool { @left <= at.x <= @right and @top <= at.y <= @bottom }

// Whether they share more than an edge.
pub fn Rect.overlaps(self, other: Rect) -> Bool {
  @left < other.right and other.left < @right and @top < other.bottom and other.top < @bottom
}

pub fn Rect.nearest(self, to: Point) -> Point {
  point(max(@left, min(to.x, @right)), max(@top, min(to.y, @bottom)))
}

pub fn Rect.moved(self, by: Point) -> Rect {
  Rect { left: @left + by.x, top: @top + by.y, right: @right + by.x, bottom: @bottom + by.y }
}

pub fn Rect.shrunk(self, margin: Int) -> Rect {
  Rect {
    left: @left + margin,
    top: @top + margin,
    right: @right - margin,
    bottom: @bottom - margin,
  }
}

pub type Shape = disc(center: Point, radius: Size) | inside(Rect) | outside(Rect)

// For claims about every point, however far away, where `has` would overflow.
pub spec fn Shape.includes(self, at: Point) -> Bool {
  match self {
    :disc(center, radius) => is_near(at, center, radius)
    :inside(rect) => rect.has(at)
    :outside(rect) => not rect.has(at)
  }
}

pub fn Shape.has(self, at: Point) -> Bool {
  claim result == @includes(at)

  match self {
    :disc(center, radius) => at.is_within(radius, center)
    :inside(rect) => rect.has(at)
    :outside(rect) => not rect.has(at)
  }
}

// Whether a disc of this radius would touch the shape.
pub fn Shape.touches(self, at: Point, radius: Int) -> Bool {
  match self {
    :disc(center, own_radius) => at.is_within(own_radius + radius, center)
    :inside(rect) => at.is_within(radius, rect.nearest(at))
    :outside(rect) => not rect.shrunk(radius).has(at)
  }
}

pub spec fn Shape.misses(self, other: Shape) -> Bool {
  every at: Point { not (@includes(at) and other.includes(at)) }
}

proof fn touches_what_it_shares(shape: Shape, center: Point, radius: Size, at: Point) {
  require shape.includes(at) and is_near(at, center, radius)
  claim shape.touches(center, radius)

  (x, y) = (at.x - center.x, at.y - center.y)
  match shape {
    :disc(other, own_radius) =>
      legs_add_up(x, y, radius, other.x - at.x, other.y - at.y, own_radius)
    :inside(_) => {}
    :outside(_) => prove x.abs() <= radius and y.abs() <= radius
  }
}

// The triangle inequality.
proof fn legs_add_up(x: Int, y: Int, first: Int, u: Int, v: Int, second: Int) {
  require first >= 0 and x * x + y * y <= first * first
  require second >= 0 and u * u + v * v <= second * second
  claim (x + u) * (x + u) + (y + v) * (y + v) <= (first + second) * (first + second)

  (dot, cross) = (x * u + y * v, x * v - y * u)
  prove dot * dot + cross * cross == (x * x + y * y) * (u * u + v * v)
  prove (x * x + y * y) * (u * u + v * v) <= (first * first) * (second * second)
  prove dot * dot <= (first * second) * (first * second)
  prove dot <= first * second
}

// Whether two shapes overlap or touch.
pub fn Shape.meets(self, other: Shape) -> Bool {
  claim result or @misses(other)

  prove every at: Point {
    if @includes(at) and other.includes(at) {
      (if self is :disc(center, radius) { other.touches(center, radius) })
        and (if other is :disc(center, radius) { @touches(center, radius) })
    }
  } by {
    if @includes(at) and other.includes(at) {
      if self is :disc(center, radius) { touches_what_it_shares(other, center, radius, at) }
      if other is :disc(center, radius) { touches_what_it_shares(self, center, radius, at) }
    }
  }

  match (self, other) {
    (:disc(center, radius), _) => other.touches(center, radius)
    (_, :disc(center, radius)) => @touches(center, radius)
    (:inside(a), :inside(b)) => a.shrunk(-1).overlaps(b)
    (:inside(rect), :outside(bounds)) | (:outside(bounds), :inside(rect)) =>
      not (bounds.has(point(rect.left, rect.top)) and bounds.has(point(rect.right, rect.bottom)))
    (:outside(_), :outside(_)) => true
  }
}
