// What's drawn over the depot to catch the eye.
import browser

import ./camera { Point, upward }
import ./painter { Painter }

// Dims everything but one place.
pub fn draw_spotlight(painter: Painter, place: Point) {
  painter.on_sign(place + upward(0.35))
  shade = painter.pen.create_radial_gradient(0, 0, 1.0, 0, 0, 2.2)
  shade.add_color_stop(0, "#0d102000")
  shade.add_color_stop(1, "#0d102070")
  painter.pen.fill_style = shade
  painter.pen.fill_rect(-50, -50, 100, 100)
}
