// What's fixed about a day: where things stand, and which dogs are coming.
import ./dog { Breed }
import ./geometry { Point, Rect, point, rect_around }

pub const yard_width = 960
pub const yard_height = 640
pub const lawn = Rect { left: 0, top: 0, right: yard_width, bottom: yard_height }.shrunk(20)

// Dogs come in by the door, and go home by the gate.
pub const door = point(64, 320)
pub const gate = point(890, 320)
pub const door_paving = rect_around(point(door.x - 30, door.y), 64, 64)
pub const gate_paving = rect_around(point(gate.x + 14, gate.y), 64, 64)

pub const gate_radius = 56
pub const tub_radius = 46
pub const towel_radius = 46
pub const puddle_radius = 92
pub const umbrella_radius = 44
pub const hedge_radius = umbrella_radius

// `due` is the tick at which the dog comes in, and `puddle` is where it then heads.
pub data Booking { name: Text, breed: Breed, due: Int, puddle: Point, is_brimming: Bool = false }

pub data Plan {
  sheets: List<Rect> = [],
  tubs: List<Point> = [],
  towels: List<Point> = [],
  hedges: List<Point> = [],
  puddles: List<Point> = [],
  umbrella: Point? = none,
  bookings: List<Booking> = [],
  closing_tick: Int,
}

pub fn sheet_at(x: Int, y: Int) -> Rect { rect_around(point(x, y), 56, 48) }
