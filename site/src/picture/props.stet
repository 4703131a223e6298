// The things that stand in the yard: sheets, tubs, hedges and the umbrella.
import browser
import math { tau }
import ../rules/geometry { Rect, point }
import ../rules/plan { hedge_radius, tub_radius, umbrella_radius }
import ./brush { Brush, gold, ink, scatter, white }

pub const shade = "rgb(40 70 20 / 0.22)"
pub const hedge_green = "#2f7a3d"

const hem_colors: List<Text> = ["#f3b5c1", "#c9bdf0", "#f5d98b"]

pub fn draw_sheet(brush: Brush, sheet: Rect, number: Size, time: F64) {
  (width, height) = brush.size_of(sheet)
  breeze = (time / 35.0 + F64(number) * 1.7).sin()
  brush.at(point(sheet.left, sheet.top), () => {
    brush.oval(width / 2.0, height + 9.0, width / 2.0 + 12.0, 7.0, shade)
    for x in [-10.0, width + 6.0] {
      brush.box(x, -8.0, 4.0, height + 17.0, 2.0, "#b57a46", edge: 1.2)
    }

    brush.line((-8.0, 0.0), (width + 8.0, 0.0), ink, 1.5)
    trace_cloth(brush, width, height, breeze)
    brush.paint(white, 2.0)
    brush.moved(0.0, 0.0, () => {
      brush.pen.clip()
      for fold in [0.22, 0.52, 0.8] {
        brush.line(
          (width * fold, 6.0),
          (width * fold + breeze * 4.0, height - 22.0),
          "#f0eee8",
          5.0,
        )
      }

      brush.box(3.0, height - 17.0, width - 6.0, 5.0, 2.0, hem_colors[number % hem_colors.size])
    })

    for x in [9.0, width - 15.0] { brush.box(x, -7.0, 6.0, 15.0, 2.0, "#e0ac72", edge: 1.5) }
  })
}

// The cloth stirs by no more than a few units, so that it stays where the rules have it.
fn trace_cloth(brush: Brush, width: F64, height: F64, breeze: F64) {
  pen = brush.pen
  pen.begin_path()
  pen.move_to(0, 0)
  pen.line_to(width, 0)
  pen.quadratic_curve_to(width + breeze * 4.0, height / 2.0, width, height)
  pen.bezier_curve_to(
    width * 0.66,
    height + breeze * 9.0,
    width * 0.33,
    height - breeze * 9.0,
    0,
    height,
  )
  pen.quadratic_curve_to(breeze * 4.0, height / 2.0, 0, 0)
}

pub fn draw_tub(brush: Brush, time: F64) {
  radius = F64(tub_radius)
  brush.disc(2.0, 6.0, radius, shade)
  brush.disc(0.0, 0.0, radius, "#cfd9de", edge: 2.0)
  brush.disc(0.0, 0.0, radius - 7.0, "#62c0f0", edge: 1.5)
  for bubble in 0..7 {
    angle = F64(bubble) * 0.8 + time / 240.0
    size = 4.0 + scatter(bubble + 3) * 5.0
    brush.disc(angle.cos() * 29.0, angle.sin() * 29.0, size, "#eefaff")
  }

  brush.moved(0.0, (time / 25.0).sin() * 1.5, () => draw_duck(brush))
}

fn draw_duck(brush: Brush) {
  brush.oval(12.0, -5.0, 4.5, 2.2, "#f5862b", edge: 1.2)
  brush.oval(-1.0, 4.0, 11.0, 7.0, gold, edge: 1.2)
  brush.disc(4.0, -6.0, 6.0, gold, edge: 1.2)
  brush.disc(5.5, -7.0, 1.2, ink)
}

pub fn draw_umbrella(brush: Brush) {
  radius = F64(umbrella_radius)
  brush.disc(4.0, 10.0, radius, shade)
  for panel in 0..8 {
    brush.pen.begin_path()
    brush.pen.move_to(0, 0)
    brush.pen.arc(0, 0, radius, F64(panel) * tau / 8.0, F64(panel + 1) * tau / 8.0)
    brush.pen.close_path()
    brush.paint(if panel % 2 == 0 { "#7a5cd6" } else { "#efe7ff" }, 1.8)
  }

  brush.disc(0.0, 0.0, 5.0, gold, edge: 1.8)
}

// Its pot is as wide as the rules have it.
pub fn draw_hedge(brush: Brush) {
  radius = F64(hedge_radius)
  brush.disc(3.0, 8.0, radius, shade)
  brush.disc(0.0, 0.0, radius, "#c8693f", edge: 2.0)
  brush.cloud(0.0, 0.0, radius - 6.0, radius - 6.0, hedge_green, edge: 1.8, lobes: 11)
  for tuft in 0..5 {
    angle = F64(tuft) * tau / 5.0 + 0.4
    brush.cloud(angle.cos() * 21.0, angle.sin() * 21.0, 9.0, 8.0, "#4a9a4f", lobes: 5)
  }
}
