// What "gear overlaps nothing" means, point by point. It does without `fixtures`, `fits` and
// `Shape`, so that it can't share a slip with them.
import ../geometry { Point }
import ../layout { Piece }
import ../plan { Plan, door_paving, gate, gate_paving, gate_radius, lawn, puddle_radius }
import ./paths { is_near }

pub spec fn stands_on(piece: Piece, at: Point) -> Bool {
  match piece.gear {
    :tub => is_near(at, piece.at, 46)
    :towel => (at.x - piece.at.x).abs() <= 46 and (at.y - piece.at.y).abs() <= 46
    :umbrella | :hedge => is_near(at, piece.at, 44)
  }
}

pub spec fn is_bare_grass(site: Plan, at: Point) -> Bool {
  lawn.has(at)
    and not (door_paving.has(at) or gate_paving.has(at) or is_near(at, gate, gate_radius))
    and not site.puddles.any(puddle => is_near(at, puddle, puddle_radius))
    and not site.sheets.any(sheet => sheet.has(at))
}

pub spec fn is_on_grass(site: Plan, piece: Piece) -> Bool {
  opaque

  every at: Point { not stands_on(piece, at) or is_bare_grass(site, at) }
}

pub spec fn are_apart(a: Piece, b: Piece) -> Bool {
  opaque

  every at: Point { not (stands_on(a, at) and stands_on(b, at)) }
}

pub spec fn stand_clear(site: Plan, pieces: [Piece]) -> Bool {
  every nth, piece in pieces {
    is_on_grass(site, piece)
      and every other, neighbor in pieces { other == nth or are_apart(piece, neighbor) }
  }
}

// The same, of just the pieces that have been placed so far.
pub spec fn placed_stand_clear(site: Plan, pieces: [Piece], is_placed: [Bool]) -> Bool {
  is_placed.size == pieces.size and every nth, piece in pieces {
    if is_placed[nth] {
      is_on_grass(site, piece) and every other, neighbor in pieces {
        other == nth or not is_placed[other] or are_apart(piece, neighbor)
      }
    }
  }
}
