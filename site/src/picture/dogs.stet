// The dogs as they move, with the bubbles that show what they need.
import browser
import ../rules/coat { Coat, wind_up_ticks }
import ../rules/dog { Dog, tip_ticks }
import ../rules/yard { Yard }
import ./brush { Brush, gold, ink, water_blue, white }
import ./portrait { Face, Pose, draw_portrait, portrait_radius }
import ./props { shade }

const shaking_ticks = 26.0
const leaving_ticks = 30.0

pub fn draw_dogs(brush: Brush, yard: Yard, time: F64) {
  for is_held in [false, true] {
    for number, dog in yard.dogs {
      if (dog.place == :held) != is_held { continue }
      shook_at = yard.ledger.shakes.last_where(shake => shake.dog == number)?.burst.tick
      brush.at(dog.at, () => draw_dog(brush, dog, pose_of(dog, shook_at, time), time))
    }
  }
}

pub fn wind_up_share(coat: Coat, time: F64) -> F64? {
  ((time - F64(try coat.wind_up?.since)) / F64(wind_up_ticks)).clamp(0.0, 1.0)
}

fn mud_share(dog: Dog) -> F64 { F64(dog.mud) / F64(dog.breed.wash_ticks) }

fn pose_of(dog: Dog, shook_at: Int?, time: F64) -> Pose {
  own_time = time - F64(dog.arrived)
  face: Face = if dog.coat.is_brimming() {
    :worried
  } else if dog.mud == 0 or dog.place != :grass {
    :happy
  } else {
    :calm
  }

  resting = Pose {
    face,
    twist: (own_time / 45.0).sin() * 0.06,
    wag: (own_time / 4.0).sin(),
    mud: mud_share(dog),
  }

  if shook_at is some(tick) and time - F64(tick) < shaking_ticks {
    return Pose { ..resting, face: :straining, twist: (time * 0.9).sin() * 0.65 }
  }

  share = wind_up_share(dog.coat, time) else return resting
  Pose {
    ..resting,
    face: :straining,
    twist: (share * (12.0 + share * 26.0)).sin() * (0.12 + share * 0.28),
  }
}

fn draw_dog(brush: Brush, dog: Dog, pose: Pose, time: F64) {
  scale = F64(dog.breed.radius) / portrait_radius
  brush.pen.scale(scale, scale)
  match dog.place {
    :home(since) => {
      gone = (time - F64(since)) / leaving_ticks
      if gone >= 1.0 { return }
      brush.pen.global_alpha = 1.0 - gone
      if brush.is_upright {
        brush.pen.translate(0, gone * 90.0)
      } else {
        brush.pen.translate(gone * 90.0, 0)
      }
    }
    :held => {
      brush.oval(6.0, 54.0, 30.0, 8.0, shade)
      brush.pen.rotate((time / 9.0).sin() * 0.08)
    }
    :trotting(_) => {
      brush.oval(0.0, 36.0, 32.0, 8.0, shade)
      brush.pen.translate(0, -(time / 3.0).sin().abs() * 7.0)
    }
    :grass | :puddle | :towel => brush.oval(0.0, 35.0, 36.0, 9.0, shade)
    :tub => {}
  }

  draw_portrait(brush, dog.breed, pose)
  if dog.place == :tub { draw_foam(brush, time) }
  if dog.need() == :gate { draw_sparkles(brush, time) }
}

fn draw_foam(brush: Brush, time: F64) {
  for puff in 0..5 {
    x = F64(puff - 2) * 13.0
    brush.cloud(
      x,
      32.0 - x.abs() * 0.3 + (time / 8.0 + x).sin() * 2.0,
      12.0,
      11.0,
      "#f4fcff",
      lobes: 6,
    )
  }
}

fn draw_sparkles(brush: Brush, time: F64) {
  for (x, y) in [(-40.0, 4.0), (40.0, 14.0), (-6.0, -46.0)] {
    size = 5.0 + (time / 7.0 + y).sin() * 3.0
    brush.line((x - size, y), (x + size, y), white, 3.0)
    brush.line((x, y - size), (x, y + size), white, 3.0)
  }
}

// A bubble shows where each dog should go next, and a coin shows how long its tip will last.
pub fn draw_wishes(brush: Brush, yard: Yard, time: F64) {
  for dog in yard.dogs {
    if dog.is_home() { continue }
    (x, y) = brush.place(dog.at)
    radius = F64(dog.breed.radius)
    tip_left = 1.0 - (time - F64(dog.arrived)) / F64(tip_ticks)
    if tip_left > 0.0 {
      brush.moved(x - radius * 0.8, y - radius * 0.9, () => draw_coin(brush, tip_left))
    }

    // The crowd in a puddle is easier to read without bubbles.
    if (dog.need(), dog.place) is (:tub, :puddle | :trotting(_)) | (:towel, :towel) { continue }
    brush.moved(
      x + radius * 0.8,
      y - radius * 0.9 + (time / 12.0).sin() * 1.5,
      () => draw_wish(brush, dog),
    )
  }
}

fn draw_coin(brush: Brush, share: F64) {
  brush.disc(0.0, 0.0, 9.0, white, edge: 1.5)
  brush.pen.line_cap = :butt
  brush.ring(4.2, gold, 8.0, share: share)
  brush.label("$", 0.0, 1.0, 12.0, ink)
}

fn draw_wish(brush: Brush, dog: Dog) {
  need = dog.need()
  brush.disc(0.0, 0.0, 14.0, if need == :gate { "#2f9e55" } else { white }, edge: 1.8)
  match need {
    :tub => {
      for (x, y) in [(-4.5, -2.0), (0.0, -4.5), (4.5, -2.0)] { brush.disc(x, y, 4.0, water_blue) }
      brush.box(-8.5, -1.0, 17.0, 8.0, 3.0, "#cfd9de", edge: 1.4)
      brush.ring(14.0, "#1673b8", 5.0, share: 1.0 - mud_share(dog))
    }
    :towel => {
      brush.box(-8.0, -7.0, 16.0, 14.0, 2.0, "#f5866b", edge: 1.4)
      for x in [-5.0, 2.5] { brush.box(x, -6.0, 2.5, 12.0, 0.0, "#ffe9d2") }
    }
    :gate => {
      brush.line((-6.0, 0.0), (-2.0, 5.0), white, 3.5)
      brush.line((-2.0, 5.0), (6.0, -5.0), white, 3.5)
    }
  }
}
