import random
import ./geometry { point, rect_around }
import ./lease_days { LeaseNumber, bare_plan }
import ./plan { sheet_at }

const all_gear: List<Gear> = [:tub, :tub, :towel, :tub, :towel, :towel, :umbrella, :hedge, :hedge]

// Nine pieces that are dropped anywhere in a day's yard, even on each other.
pub fn scattered(site: Plan, edit rng: random.Rng) -> Layout {
  var pieces = List<Piece>()
  for gear in all_gear {
    pieces.push(Piece(gear, point(rng.between(20, 940), rng.between(20, 620))))
  }

  Layout(site, pieces)
}

// This has its own figures, and takes all gear but the umbrella and hedges as a disc of 46.
pub fn expect_clear_gear(plan: Plan) {
  var discs = (plan.tubs + plan.towels).map(at => (at, 46)) + plan.hedges.map(at => (at, 44))
  if plan.umbrella is some(at) { discs.push((at, 44)) }
  for nth, (at, radius) in discs {
    expect 20 + radius <= at.x <= 940 - radius and 20 + radius <= at.y <= 620 - radius
    paving = [rect_around(point(34, 320), 64, 64), rect_around(point(904, 320), 64, 64)]
    expect not (plan.sheets + paving).any(rect => at.is_within(radius, rect.nearest(at)))
    expect not plan.puddles.any(puddle => at.is_within(radius + 92, puddle))
    expect not at.is_within(radius + 56, point(890, 320))
    expect not discs[..nth].any(((other, size)) => at.is_within(radius + size, other))
  }
}

test "all nine pieces stand clear, and stay there" (number: LeaseNumber, seed: u16) {
  var rng = random.new(seed)
  var layout = scattered(bare_plan(number, each(1, 4, 9)), edit rng)
  for _ in 0..3 {
    expect layout.pieces.map(piece => piece.gear) == all_gear
    expect_clear_gear(layout.plan())
    expect Layout(layout.site, layout.pieces) == layout
    layout.put(rng.below(9), point(rng.below(1100) - 70, rng.below(800) - 80))
  }
}

test "only the piece that's under a sheet moves, though it's the first" {
  site = Plan { sheets: [sheet_at(400, 300)], closing_tick: 0 }
  layout = Layout(site, [Piece(:tub, point(400, 320)), Piece(:hedge, point(400, 400))])
  expect layout.pieces.map(piece => piece.laid) == [point(400, 320), point(400, 400)]
  expect layout.pieces[1].at == point(400, 400)
  expect layout.pieces[0].at.is_within(104, point(400, 320))
}

test "where every gap is too small, a piece that's in the way moves up" {
  // All that's left of the lawn is a strip with three bays, and two hedges spoil it for a tub.
  strip = rect_around(point(480, 87), 140, 47)
  walls = [
    rect_around(point(0, 87), strip.left, 87),
    rect_around(point(960, 87), 960 - strip.right, 87),
    rect_around(point(480, 640), 480, 640 - strip.bottom),
  ]
  pieces = [
    Piece(:hedge, point(425, 87)), Piece(:hedge, point(535, 87)), Piece(:tub, point(20, 20)),
  ]
  layout = Layout(Plan { sheets: walls, closing_tick: 0 }, pieces)
  expect_clear_gear(layout.plan())
  expect layout.pieces[2].at == point(387, 87) and layout.pieces[0].at != point(425, 87)
}

test "a piece that has made room is only laid out afresh if it's moved" {
  var layout = Layout(bare_plan(7, 1), [Piece(:tub, point(450, 130))])
  layout.put(0, point(450, 205))
  expect layout.pieces == [Piece { gear: :tub, laid: point(450, 130), at: point(450, 205) }]
  layout.put(0, point(860, 540))
  expect layout.pieces == [Piece(:tub, point(860, 540))]
}
