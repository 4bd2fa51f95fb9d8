// The depot's cat, who sleeps on a pallet through all of it.
import browser

import ../rules/grid { Cell }
import ./building { floor_level }
import ./camera { Point, middle_of, point, upward }
import ./painter { Painter, hsl, paper }

const fur = "#4b4a5a"

pub fn draw_cat(painter: Painter, cell: Cell, seconds: F64) {
  bed = middle_of(cell) + upward(floor_level)
  draw_pallet(painter, bed)
  painter.on_sign(bed + upward(0.2))
  breath = 0.015 * (seconds * 2.0).sin()
  painter.rectangle(-0.28, -0.3 - breath, 0.66, 0.42 + breath, fur, radius: 0.21)
  painter.rectangle(-0.05, 0.06, 0.45, 0.12, "#64637a", radius: 0.06)
  painter.disc(0.0, 0.12, 0.06, paper)
  painter.disc(-0.25, -0.03, 0.18, fur)
  for side in [-1.0, 1.0] {
    painter.shape([(-0.25 + side * 0.18, -0.06), (-0.25 + side * 0.17, -0.33), (-0.25, -0.15)], fur)
    painter.rectangle(-0.29 + side * 0.075, -0.02, 0.08, 0.022, paper, radius: 0.01)
  }

  snore = (seconds / 3.0).floor_mod(1.0)
  painter.pen.global_alpha = 1.0 - snore
  painter.write("z", -0.3 + 0.15 * snore, -0.45 - 0.35 * snore, 0.2 + 0.15 * snore, fur)
  painter.pen.global_alpha = 1
}

fn draw_pallet(painter: Painter, middle: Point) {
  painter.block(middle + point(-0.5, -0.45, 0.0), point(1.0, 0.9, 0.08), hsl(32.0, 30.0, 38.0))
  for plank in 0..4 {
    corner = middle + point(-0.55, F64(plank) * 0.24 - 0.45, 0.08)
    painter.block(corner, point(1.1, 0.18, 0.05), hsl(36.0, 48.0, 66.0))
  }
}
