// Lines on the belts that show where a box is going.
import browser

import ../rules/forecast { Forecast }
import ../rules/grid { Spot }
import ./camera { point_at, upward }
import ./painter { Painter, green, ink, paper, red }

pub fn draw_forecast(painter: Painter, forecast: Forecast) {
  color = if forecast.prospect.is_good() {
    green
  } else if forecast.prospect.is_dire() {
    red
  } else {
    paper
  }

  // The dots are counted from the far end, so that they stay still while the box moves.
  trace_route(painter, forecast.route.reversed())
  painter.pen.save()
  painter.pen.set_line_dash([0.001, 0.249])
  painter.outline(ink, 0.16)
  painter.outline(color, 0.11)
  painter.pen.restore()
  if forecast.route.first() is some(spot) {
    painter.on_level(point_at(spot))
    painter.disc(0.0, 0.0, 0.58, "#fff2")
    painter.outline(color, 0.06)
  }
}

fn trace_route(painter: Painter, route: [Spot]) {
  painter.on_level(upward(0.0))
  painter.pen.begin_path()
  for spot in route { painter.pen.line_to(point_at(spot).x, point_at(spot).y) }
}
