// A morning's yard, in which no gear overlaps anything.
import json { Json }
import ./gear { Gear, clear_ground, fits, fixtures, free_bays }
import ./geometry { Point, Shape }
import ./plan { Plan, lawn }
import ./shift { slack }

// `laid` is where the player last put it. It stands `at` another point only if it had to make room.
pub data Piece { gear: Gear, laid: Point, at: Point } where lawn.has(laid) and lawn.has(at)
pub Piece is Json

pub fn Piece.new(gear: Gear, at: Point) -> Piece { Piece { gear, laid: at, at } }

fn Piece.shape(self) -> Shape { @gear.shape(@at) }

// `site` is the day's plan without its gear.
pub type Layout { pub readonly site: Plan, pub readonly pieces: List<Piece> }

// Each piece stays where it is if it can, and otherwise goes to the nearest clear ground.
pub fn Layout.new(take site: Plan, take pieces: List<Piece>) -> Layout {
  var is_placed = List.filled(pieces.size, false)
  for nth, piece in pieces {
    is_placed[nth] = fits(piece.shape(), taken_ground(site, pieces, is_placed))
  }

  var bays = free_bays(fixtures(site))
  while is_placed.find(false) is some(nth) {
    piece = copy pieces[nth]
    if clear_ground(piece.gear, piece.at, taken_ground(site, pieces, is_placed)) is some(at) {
      pieces[nth].at = at
    } else {
      // The gaps are all too small, so it turns others out of a bay. It's never turned out itself,
      // since bays don't overlap, and so there's one bay at most for each piece.
      bay = cheapest_bay(bays, piece, pieces, is_placed)
      bays.retain(other => other != bay)
      pieces[nth].at = bay
      for other, neighbor in pieces {
        if pieces[nth].shape().meets(neighbor.shape()) { is_placed[other] = false }
      }
    }

    is_placed[nth] = true
  }

  Layout { site, pieces }
}

fn placed_shapes(pieces: [Piece], is_placed: [Bool]) -> List<Shape> {
  var shapes = List<Shape>()
  for nth, piece in pieces {
    if is_placed[nth] { shapes.push(piece.shape()) }
  }

  shapes
}

fn taken_ground(site: Plan, pieces: [Piece], is_placed: [Bool]) -> List<Shape> {
  fixtures(site) + placed_shapes(pieces, is_placed)
}

// The bay in which a piece would displace the fewest others, and of those the nearest.
fn cheapest_bay(bays: [Point], piece: Piece, pieces: [Piece], is_placed: [Bool]) -> Point {
  placed = placed_shapes(pieces, is_placed)
  bays.min_by(
    bay => (
      placed.count(other => piece.gear.shape(bay).meets(other)),
      bay.squared_distance(piece.at),
    )
  ) else panic("the sheets leave a bay for every piece")
}

// The number of the piece that a press at this point would pick up.
pub fn Layout.piece_at(self, at: Point) -> Size? {
  List.filled_by(@pieces.size, number => Size(number))
    .filter(number => at.is_within(@pieces[number].gear.radius + slack, @pieces[number].at))
    .min_by(number => at.squared_distance(@pieces[number].at))
}

// Puts a piece on the clear ground that's nearest to a point. Picking it up alone lays nothing out.
pub fn Layout.put(edit self, number: Size, wanted: Point) {
  piece = copy @pieces[number]
  others = List.filled_by(@pieces.size, other => other != number)
  at = clear_ground(piece.gear, wanted, taken_ground(@site, @pieces, others))
    else panic("the ground that it came from is clear")
  if at != piece.at { @pieces[number] = Piece(piece.gear, at) }
}

pub fn Layout.plan(self) -> Plan {
  Plan {
    ..@site,
    tubs: @places_of(:tub),
    towels: @places_of(:towel),
    hedges: @places_of(:hedge),
    umbrella: @places_of(:umbrella).first(),
  }
}

fn Layout.places_of(self, gear: Gear) -> List<Point> {
  @pieces.filter(piece => piece.gear == gear).map(piece => piece.at)
}
