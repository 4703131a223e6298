// A dog, sitting and facing us. It's drawn to fill a circle of radius 40 round the origin.
import browser
import ../rules/dog { Breed }
import ./brush { Brush, ink, mud_brown, scatter, white }

pub const portrait_radius = 40.0
const outline = 2.2

pub type Face = calm | happy | worried | straining

// `twist` turns the head, in radians, and the body turns against it. `mud` is from 0 to 1.
pub data Pose { face: Face, twist: F64, wag: F64, mud: F64 }

type Ears = floppy(length: F64) | pointed | curly

data Look { fur: Text, trim: Text, muzzle: Text, ears: Ears, is_shaggy: Bool = false }

table look_of(breed: Breed) -> Look {
  :pug       => Look { fur: "#ebcf9f", trim: "#57443c", muzzle: "#7a6358", ears: :floppy(9.0) }
  :dalmatian => Look { fur: white, trim: "#463c3c", muzzle: "#f3e9e2", ears: :floppy(14.0) }
  :corgi     => Look { fur: "#ee9440", trim: "#dd7c2a", muzzle: white, ears: :pointed }
  :poodle    => Look { fur: "#f9d3de", trim: "#f2aec4", muzzle: "#fff0f3", ears: :curly, is_shaggy: true }
  :retriever => Look { fur: "#f2c262", trim: "#d99a38", muzzle: "#fbe6b4", ears: :floppy(17.0) }
  :sheepdog  => Look { fur: "#f2f1ee", trim: "#98a1ad", muzzle: white, ears: :curly, is_shaggy: true }
}

pub fn draw_portrait(brush: Brush, breed: Breed, pose: Pose) {
  look = look_of(breed)
  brush.moved(0.0, 14.0, () => {
    brush.pen.rotate(-pose.twist * 0.5)
    draw_tail(brush, look, pose.wag)
    draw_body(brush, breed, look)
    draw_mud(
      brush,
      [(-17.0, 4.0, 10.0), (15.0, 9.0, 9.0), (-11.0, 21.0, 7.0), (12.0, 22.0, 6.0)],
      pose.mud,
    )
  })

  brush.moved(pose.twist * 8.0, -13.0, () => {
    brush.pen.rotate(pose.twist)
    draw_head(brush, breed, look, pose)
    draw_mud(brush, [(9.0, -16.0, 6.5), (-17.0, 10.0, 5.5)], pose.mud)
    draw_face(brush, look, pose.face)
  })
}

fn draw_tail(brush: Brush, look: Look, wag: F64) {
  brush.moved(22.0, 6.0, () => {
    brush.pen.rotate(0.7 + wag * 0.35)
    brush.oval(0.0, -10.0, 5.0, 13.0, look.trim, edge: outline)
    if look.is_shaggy {
      brush.cloud(0.0, -18.0, 8.0, 8.0, look.fur, edge: outline, lobes: 6)
    }
  })
}

fn draw_body(brush: Brush, breed: Breed, look: Look) {
  if look.is_shaggy {
    brush.cloud(0.0, 0.0, 32.0, 24.0, look.trim, edge: outline, lobes: 12)
  } else {
    brush.oval(0.0, 0.0, 29.0, 23.0, look.fur, edge: outline)
  }

  brush.oval(0.0, 2.0, 13.0, 15.0, "rgb(255 255 255 / 0.55)")
  if breed == :dalmatian {
    for (x, y) in [(-21.0, -2.0), (19.0, 1.0), (-14.0, 10.0), (6.0, 7.0), (20.0, 11.0)] {
      brush.disc(x, y, 3.2, look.trim)
    }
  }

  for x in [-12.0, 12.0] { brush.oval(x, 20.0, 9.0, 6.0, look.fur, edge: outline) }
}

fn draw_head(brush: Brush, breed: Breed, look: Look, pose: Pose) {
  if look.ears == :pointed { draw_ears(brush, look, pose) }
  if breed == :sheepdog {
    brush.cloud(0.0, 0.0, 28.0, 25.0, look.fur, edge: outline, lobes: 13)
  } else {
    brush.oval(0.0, 0.0, 26.0, 22.0, look.fur, edge: outline)
  }

  match breed {
    :pug => for x in [-10.0, 10.0] { brush.disc(x, -4.0, 7.5, "#b89b7c") }
    :dalmatian => for (x, y, size) in [(-10.0, -5.0, 8.0), (2.0, -16.0, 2.5), (17.0, 7.0, 2.5)] {
      brush.disc(x, y, size, "#8b8080")
    }
    :corgi => brush.oval(0.0, -6.0, 4.0, 14.5, white)
    :poodle => brush.cloud(0.0, -21.0, 16.0, 10.0, look.trim, edge: outline, lobes: 8)
    :sheepdog => for x in [-12.0, -4.0, 4.0, 12.0] {
      brush.line((x * 0.6, -20.0), (x, -13.0), look.trim, 2.0)
    }
    :retriever => {}
  }

  if look.ears != :pointed { draw_ears(brush, look, pose) }
}

// Ears fly outward as the head twists.
fn draw_ears(brush: Brush, look: Look, pose: Pose) {
  for side in [-1.0, 1.0] {
    brush.moved(side * 19.0, -15.0, () => {
      brush.pen.scale(side, 1)
      brush.pen.rotate(-0.3 - pose.twist.abs() * 2.2)
      match look.ears {
        :floppy(length) => brush.oval(3.0, length * 0.8, 8.0, length, look.trim, edge: outline)
        :curly => brush.cloud(3.0, 16.0, 10.0, 16.0, look.trim, edge: outline, lobes: 8)
        :pointed => {
          brush.pen.rotate(0.75)
          brush.oval(-1.0, -4.0, 9.0, 15.0, look.trim, edge: outline)
          brush.oval(-1.0, -4.0, 4.5, 10.0, "#f9c7bd")
        }
      }
    })
  }
}

fn draw_face(brush: Brush, look: Look, face: Face) {
  brush.oval(0.0, 9.0, 13.0, 10.0, look.muzzle)
  if face == :happy { brush.oval(0.0, 17.0, 4.5, 6.5, "#f47c8c", edge: 1.5) }
  for side in [-1.0, 1.0] {
    draw_eye(brush, side, face)
    brush.pen.begin_path()
    brush.pen.move_to(0, 9)
    brush.pen.quadratic_curve_to(
      side * 3.0,
      15,
      side * 8.0,
      if face is :calm | :happy { 11.0 } else { 15.0 },
    )
    brush.stroke(ink, 1.8)
  }

  brush.oval(0.0, 5.0, 5.5, 4.0, ink)
  brush.oval(-1.5, 3.8, 1.8, 1.0, "#8d7d78")
}

fn draw_eye(brush: Brush, side: F64, face: Face) {
  x = side * 10.0
  match face {
    :calm | :happy => {
      brush.disc(x, -4.0, 3.6, ink)
      brush.disc(x - 1.0, -5.2, 1.2, white)
    }
    :worried => {
      brush.disc(x, -4.0, 5.8, white, edge: 1.4)
      brush.disc(x - side, -4.0, 2.3, ink)
    }
    :straining => for y in [-8.0, 0.0] {
      brush.line((x + side * 4.0, y), (x - side * 3.0, -4.0), ink, 2.4)
    }
  }
}

// Each splat is a position and a size, and shrinks as the dog is washed.
fn draw_mud(brush: Brush, splats: [(F64, F64, F64)], mud: F64) {
  if mud <= 0.0 { return }
  for (x, y, size) in splats {
    radius = size * (0.3 + 0.7 * mud)
    brush.cloud(x, y, radius, radius * 0.8, mud_brown, lobes: 5)
  }
}
