// A morning's yard, in which no gear overlaps anything.
import json { Json }
import ./gear { Gear, clear_ground, fits, fixtures, free_bays, keeps_off }
import ./geometry { Point, Shape }
import ./plan { Plan, lawn }
import ./specs/clearance { are_apart, is_on_grass, placed_stand_clear, stand_clear, stands_on }

// `laid` is where the player last put it. It stands `at` another point only if it had to make room.
pub data Piece { gear: Gear, laid: Point, at: Point } where lawn.has(laid) and lawn.has(at)
pub Piece is Json

pub fn Piece.new(gear: Gear, at: Point) -> Piece { Piece { gear, laid: at, at } }

fn Piece.shape(self) -> Shape {
  claim every at: Point { result.includes(at) == stands_on(self, at) }

  @gear.shape(@at)
}

proof fn shapes_are_apart(a: Piece, b: Piece) {
  claim if a.shape().misses(b.shape()) { are_apart(a, b) and are_apart(b, a) }
}

// `site` is the day's plan without its gear.
pub type Layout { pub readonly site: Plan, pub readonly pieces: List<Piece> }
  claim stand_clear(@site, @pieces)

spec fn is_same_gear(now: [Piece], before: [Piece]) -> Bool {
  now.map(piece => piece.gear) == before.map(piece => piece.gear)
}

// Each piece stays where it is if it can, and otherwise goes to the nearest clear ground.
pub fn Layout.new(take site: Plan, take pieces: List<Piece>) -> Layout {
  claim identical(result.site, site) and is_same_gear(result.pieces, pieces)

  var is_placed = List.filled(pieces.size, false)
  for nth, piece in pieces {
    invariant placed_stand_clear(site, pieces, is_placed)

    is_placed[nth] = fits(piece.shape(), taken_ground(site, pieces, is_placed))
  }

  var bays = free_bays(fixtures(site))
  while is_placed.find(false) is some(nth) {
    invariant placed_stand_clear(site, pieces, is_placed) and is_same_gear(pieces, old pieces)
    invariant every bay in bays { keeps_off(Gear.towel.shape(bay), fixtures(site)) }

    piece = copy pieces[nth]
    if clear_ground(piece.gear, piece.at, taken_ground(site, pieces, is_placed)) is some(at) {
      pieces[nth].at = at
    } else {
      // The gaps are all too small, so it turns others out of a bay. It's never turned out itself,
      // since bays don't overlap, and so there's one bay at most for each piece.
      bay = cheapest_bay(bays, piece, pieces, is_placed)
      bays.retain(other => other != bay)
      pieces[nth].at = bay
      proof bay_is_on_grass(site, pieces[nth])
      turn_out(pieces[nth], pieces, edit is_placed)
    }

    is_placed[nth] = true
  }

  Layout { site, pieces }
}

fn turn_out(newcomer: Piece, pieces: [Piece], edit is_placed: List<Bool>) {
  require is_placed.size == pieces.size
  claim is_placed.size == pieces.size and every nth, piece in pieces {
    if is_placed[nth] {
      (old is_placed)[nth] and are_apart(newcomer, piece) and are_apart(piece, newcomer)
    }
  }

  for nth, piece in pieces {
    proof shapes_are_apart(newcomer, piece)
    if newcomer.shape().meets(piece.shape()) { is_placed[nth] = false }
  }
}

proof fn bay_is_on_grass(site: Plan, piece: Piece) {
  require keeps_off(Gear.towel.shape(piece.at), fixtures(site))
  claim is_on_grass(site, piece)
}

fn placed_shapes(pieces: [Piece], is_placed: [Bool]) -> List<Shape> {
  claim every nth, piece in pieces { is_placed.get(nth) != true or result.has(piece.shape()) }

  var shapes = List<Shape>()
  for nth, piece in pieces {
    if is_placed[nth] { shapes.push(piece.shape()) }
  }

  shapes
}

fn taken_ground(site: Plan, pieces: [Piece], is_placed: [Bool]) -> List<Shape> {
  // A piece that keeps off all of this can be placed.
  claim every piece: Piece {
    if keeps_off(piece.shape(), result) {
      is_on_grass(site, piece) and every nth, other in pieces {
        if is_placed.get(nth) == true { are_apart(piece, other) and are_apart(other, piece) }
      }
    }
  }

  (fixed, placed) = (fixtures(site), placed_shapes(pieces, is_placed))
  prove every piece: Piece {
    if keeps_off(piece.shape(), fixed) { is_on_grass(site, piece) }
  }

  fixed + placed
}

// The bay in which a piece would displace the fewest others, and of those the nearest.
fn cheapest_bay(bays: [Point], piece: Piece, pieces: [Piece], is_placed: [Bool]) -> Point {
  claim bays.has(result)

  placed = placed_shapes(pieces, is_placed)
  bays.min_by(
    bay => (
      placed.count(other => piece.gear.shape(bay).meets(other)),
      bay.squared_distance(piece.at),
    )
  ) else panic("the sheets leave a bay for every piece")
}

// Puts a piece on the clear ground that's nearest to a point. Picking it up alone lays nothing out.
pub fn Layout.put(edit self, number: Size, wanted: Point) {
  claim identical(@site, old @site) and is_same_gear(@pieces, old @pieces)
  claim every other, piece in old @pieces { other == number or @pieces[other] == piece }

  piece = copy @pieces[number]
  others = List.filled_by(@pieces.size, other => other != number)
  at = clear_ground(piece.gear, wanted, taken_ground(@site, @pieces, others))
    else panic("the ground that it came from is clear")
  if at != piece.at { @pieces[number] = Piece(piece.gear, at) }
}

pub fn Layout.plan(self) -> Plan {
  // The day is played with the site as it is, and with gear only where a piece of that kind stands.
  claim identical(
    Plan {
      ..result,
      tubs: @site.tubs,
      towels: @site.towels,
      hedges: @site.hedges,
      umbrella: @site.umbrella,
    },
    @site,
  )
  claim result.tubs == @pieces.filter(piece => piece.gear == :tub).map(piece => piece.at)
  claim result.towels == @pieces.filter(piece => piece.gear == :towel).map(piece => piece.at)
  claim result.hedges == @pieces.filter(piece => piece.gear == :hedge).map(piece => piece.at)
  claim result.umbrella == @pieces.first_where(piece => piece.gear == :umbrella)?.at

  Plan {
    ..@site,
    tubs: @places_of(:tub),
    towels: @places_of(:towel),
    hedges: @places_of(:hedge),
    umbrella: @places_of(:umbrella).first(),
  }
}

fn Layout.places_of(self, gear: Gear) -> List<Point> {
  @pieces.filter(piece => piece.gear == gear).map(piece => piece.at)
}
