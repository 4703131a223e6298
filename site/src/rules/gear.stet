// The gear that a lease's tenant can own, and the ground that it may stand on.
import json { Json }
import ./geometry { Point, Shape, point, rect_around }
import ./plan {
  Plan, door_paving, gate, gate_paving, gate_radius, hedge_radius, lawn, puddle_radius,
  towel_radius, tub_radius, umbrella_radius, yard_height,
}
import ./specs/clearance { is_bare_grass }

// A tenant starts with `given` of each, and can own `most`.
pub table Gear | title: Str     | price_cents: Int | given: Size | most: Size | radius: Int {
  tub          | "Tub"          | 6000             | 2           | 3          | tub_radius
  towel        | "Towel"        | 5000             | 1           | 3          | towel_radius
  umbrella     | "Umbrella"     | 3000             | 0           | 1          | umbrella_radius
  hedge        | "Potted hedge" | 2000             | 0           | 2          | hedge_radius
}

pub Gear is Json

// A towel is drawn with corners, which have to be clear too.
pub fn Gear.shape(self, at: Point) -> Shape {
  if self == :towel { :inside(rect_around(at, @radius, @radius)) } else { :disc(at, @radius) }
}

// What stands in a plan's yard before any gear does, apart from the fence.
pub fn fixtures(plan: Plan) -> List<Shape> {
  claim every at: Point {
    not lawn.has(at) or is_bare_grass(plan, at) or any shape in result { shape.includes(at) }
  }

  var shapes: List<Shape> = [:inside(door_paving), :inside(gate_paving), :disc(gate, gate_radius)]
  for at in plan.puddles { shapes.push(:disc(at, puddle_radius)) }
  for sheet in plan.sheets { shapes.push(:inside(sheet)) }
  shapes
}

pub spec fn keeps_off(shape: Shape, taken: [Shape]) -> Bool {
  shape.misses(:outside(lawn)) and every other in taken { shape.misses(other) }
}

// Whether a shape is within the fence, and meets nothing that's `taken`.
pub fn fits(shape: Shape, taken: [Shape]) -> Bool {
  claim if result { keeps_off(shape, taken) }

  not shape.meets(:outside(lawn)) and not taken.any(other => shape.meets(other))
}

// The nearest point at which the gear fits, if there is one. It tries each row of the lawn, from
// the nearest outward, so it misses no gap however tight.
pub fn clear_ground(gear: Gear, wanted: Point, taken: [Shape]) -> Point? {
  claim if result is some(at) { keeps_off(gear.shape(at), taken) }

  start = lawn.shrunk(gear.radius).nearest(wanted)
  var best: Point? = none
  for rise in 0..yard_height {
    if best is some(found) and found.is_within(rise, wanted) { break }
    for (south, east) in [(-1, -1), (-1, 1), (1, -1), (1, 1)] {
      at = slide(gear, point(start.x, start.y + south * rise), east, taken) else continue
      if best is some(found) and found.squared_distance(wanted) <= at.squared_distance(wanted) {
        continue
      }

      best = at
    }
  }

  best
}

// Slides gear along a row until it fits, or comes to the fence. Discs and rectangles have no
// hollows, so one that's in the way at both ends of a stride is in the way throughout.
fn slide(gear: Gear, from: Point, east: Int, taken: [Shape]) -> Point? {
  claim if result is some(at) { keeps_off(gear.shape(at), taken) }

  var at = copy from
  loop {
    shape = gear.shape(at)
    if shape.meets(:outside(lawn)) { return none }
    obstacle = taken.first_where(other => shape.meets(other)) else return at
    for stride in [64, 16, 4, 1] {
      while gear.shape(point(at.x + east * stride, at.y)).meets(obstacle) { at.x += east * stride }
    }

    at.x += east
  }
}

// The lawn is marked out in bays, each of which has room for any one piece of gear.
const bay_pitch = 2 * towel_radius + 1

const bays: List<Point> =
  List.filled_by(9 * 6, nth => point(108 + nth % 9 * bay_pitch, 87 + nth / 9 * bay_pitch))

pub fn free_bays(taken: [Shape]) -> List<Point> {
  claim every at in result { keeps_off(Gear.towel.shape(at), taken) }

  bays.filter(at => fits(Gear.towel.shape(at), taken))
}
