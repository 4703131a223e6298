// The directions in which a shake throws its drops. Proofs can't follow a sine, so the build works
// them out as whole numbers, and stops if one has the wrong length.
import ./geometry { Point, point, rounded }

const unit = 100_000_000

type Part = Int where -unit <= it <= unit

// A step of one `unit`, to a few parts in a hundred million.
data Heading { east: Part, south: Part }
  where (east * east + south * south - unit * unit).abs() <= 2 * unit

// Turning by the golden angle spreads any number of drops evenly. After 377 turns, which is six
// times the drops in a sheepdog, it's back within half a degree of where it began.
const golden_angle = 2.399963
const headings: List<Heading> = List.filled_by(377, nth => Heading(F64(nth) * golden_angle))

fn Heading.new(angle: F64) -> Heading {
  Heading { east: rounded(angle.cos() * F64(unit)), south: rounded(angle.sin() * F64(unit)) }
}

spec fn is_about(distance: Int, x: Int, y: Int) -> Bool {
  (distance - 1) * (distance - 1) < x * x + y * y < (distance + 1) * (distance + 1)
}

// The point at some distance from the center, in the direction of a shake's nth drop.
pub fn thrown_to(nth: Size, center: Point, distance: Size) -> Point {
  claim if 2 <= distance <= 10_000 { is_about(distance, result.x - center.x, result.y - center.y) }
  claim if nth == 0 { result.x == center.x + distance }

  heading = headings[nth % headings.size]
  (east, south) = (scaled(heading.east, distance), scaled(heading.south, distance))
  prove if 2 <= distance <= 10_000 { is_about(distance, east, south) } by {
    rounding_keeps_length(heading.east, heading.south, distance, east, south)
  }

  point(center.x + east, center.y + south)
}

fn scaled(part: Int, distance: Int) -> Int { (part * distance + unit / 2).floor_div(unit) }

proof fn rounding_keeps_length(east: Int, south: Int, distance: Int, x: Int, y: Int) {
  require (east * east + south * south - unit * unit).abs() <= 2 * unit
  require 2 <= distance <= 10_000
  require (x * unit - east * distance).abs() <= unit / 2
  require (y * unit - south * distance).abs() <= unit / 2
  claim is_about(distance, x, y)

  (slip_x, slip_y) = (x * unit - east * distance, y * unit - south * distance)
  length = east * east + south * south
  along = east * slip_x + south * slip_y
  product_is_within(slip_x, unit / 2, slip_x, unit / 2)
  product_is_within(slip_y, unit / 2, slip_y, unit / 2)
  prove 6 * (east * slip_x).abs() <= 2 * east * east + 5 * slip_x * slip_x by {
    product_is_bounded(east, slip_x)
  }

  prove 6 * (south * slip_y).abs() <= 2 * south * south + 5 * slip_y * slip_y by {
    product_is_bounded(south, slip_y)
  }

  // Half a unit of rounding each way moves the point along its heading by less than a whole one.
  prove along.abs() <= unit * unit / 100 * 76
  product_is_within(distance, distance, along, unit * unit / 100 * 76)
  product_is_within(length - unit * unit, 2 * unit, distance * distance, 10_000 * distance)
}

proof fn product_is_within(a: Int, most_a: Int, b: Int, most_b: Int) {
  require a.abs() <= most_a and b.abs() <= most_b
  claim (a * b).abs() <= most_a * most_b
}

proof fn product_is_bounded(a: Int, b: Int) {
  claim 6 * (a * b).abs() <= 2 * a * a + 5 * b * b

  prove (2 * a + 3 * b) * (2 * a + 3 * b) >= 0
}
