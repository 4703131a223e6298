// Water in the air, and the marks that it leaves.
import browser
import ../rules/geometry { Rect, point, rect_around }
import ../rules/ledger { Landing, Ledger }
import ../rules/spray { Drop }
import ../rules/yard { Yard }
import ./brush { Brush, gold, in_picture, mud_brown, scatter, water_blue, white }
import ./clutter { Clutter }

const splash_ticks = 14.0
const drying_ticks = 180.0
const callout_ticks = 70.0

// A sheet shows only its latest stains, since any more would be buried, and slow to draw.
const most_stains = 80

// A stain starts where its drop struck, and runs on across the cloth the way that it was going.
pub fn draw_stains(brush: Brush, yard: Yard, time: F64) {
  var counts = List.filled(yard.plan.sheets.size, 0)
  for seed, landing in reverse yard.ledger.landings {
    :sheet(number) = landing.target else continue
    counts[number] += 1
    if counts[number] > most_stains { continue }
    from = brush.place(yard.ledger.shakes[landing.shake].at)
    (x, y) = brush.place(landing.at)
    spread = ((time - F64(landing.tick)) / 10.0).clamp(0.1, 1.0)
    (length, size) =
      ((8.0 + scatter(seed) * 62.0) * spread, (5.0 + scatter(seed + 500) * 4.0) * spread)
    color = if yard.ledger.is_muddy(landing) {
      "rgb(122 79 42 / 0.7)"
    } else {
      "rgb(84 160 214 / 0.5)"
    }

    brush.moved(0.0, 0.0, () => {
      clip_to(brush, yard.plan.sheets[number].shrunk(1))
      brush.pen.translate(x, y)
      brush.pen.rotate((y - from.1).atan2(x - from.0))
      brush.oval(length * 0.35, 0.0, length * 0.45, 1.8, color)
      brush.cloud(length, 0.0, size * 1.2, size, color, lobes: 5)
      brush.disc(length + size * 1.9, size * 0.5, size * 0.3, color)
    })
  }
}

fn clip_to(brush: Brush, rect: Rect) {
  (x, y) = brush.place(point(rect.left, rect.top))
  (width, height) = brush.size_of(rect)
  brush.pen.begin_path()
  brush.pen.rect(x, y, width, height)
  brush.pen.clip()
}

fn landed_since(ledger: Ledger, time: F64) -> [Landing] {
  ledger.landings[ledger.landings.partition_point(landing => F64(landing.tick) < time)..]
}

pub fn draw_wet_grass(brush: Brush, ledger: Ledger, time: F64) {
  for landing in landed_since(ledger, time - drying_ticks) {
    if landing.target != :ground { continue }
    (x, y) = brush.place(landing.at)
    dampness = 1.0 - (time - F64(landing.tick)) / drying_ticks
    brush.oval(x, y, 6.0, 4.0, "rgb(30 80 60 / {(0.3 * dampness).to_fixed(2)})")
  }
}

pub fn draw_spray(brush: Brush, yard: Yard, time: F64) {
  for drop in yard.drops {
    color = if yard.ledger.shakes[drop.shake].is_muddy { mud_brown } else { water_blue }
    draw_drop(brush, drop, color, time - F64(yard.tick))
  }

  for landing in landed_since(yard.ledger, time - splash_ticks) {
    if landing.target == :ground { continue }
    age = (time - F64(landing.tick)) / splash_ticks
    brush.faded(
      1.0 - age,
      () => brush.at(landing.at, () => brush.ring(3.0 + age * 11.0, "#dff4ff", 3.0)),
    )
  }
}

// A drop is drawn on the stretch that it has just flown, so it's never seen to overshoot.
fn draw_drop(brush: Brush, drop: Drop, color: Str, tick_share: F64) {
  earlier = drop.step_at(drop.age - 1)
  speed = F64(drop.step - earlier)
  step = F64(earlier) + speed * tick_share
  head = place_along(brush, drop, step)
  brush.line(place_along(brush, drop, max(step - speed * 2.5, 0.0)), head, color, 3.5)
  brush.disc(head.0, head.1, 4.5, color)
  brush.disc(head.0 - 1.2, head.1 - 1.2, 1.6, white)
}

fn place_along(brush: Brush, drop: Drop, step: F64) -> (F64, F64) {
  (from, to) = (brush.place(drop.course.from), brush.place(drop.course.to))
  share = step / F64(drop.course.steps())
  (from.0 + (to.0 - from.0) * share, from.1 + (to.1 - from.1) * share)
}

// Counts a chain aloud as it grows. The words are given room for the whole of their rise.
pub fn draw_callouts(brush: Brush, edit clutter: Clutter, ledger: Ledger, time: F64) {
  for number, shake in ledger.shakes {
    age = (time - F64(shake.burst.tick)) / callout_ticks
    if age >= 1.0 or shake.trigger() is none { continue }
    at = in_picture(shake.at, brush.is_upright)
    words = "Chain ×{ledger.link_number(number)}"
    half_width = brush.half_width_of(words, 24.0, 6.0)
    frame = clutter.place(rect_around(point(at.x, at.y - 68), half_width, 26))
    (x, y) = (F64(frame.left + half_width), F64(frame.bottom - 14) - age * 24.0)
    brush.faded(3.0 - age * 3.0, () => brush.label(words, x, y, 24.0, gold, edge: 6.0))
  }
}
