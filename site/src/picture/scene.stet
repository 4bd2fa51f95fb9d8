// Puts the whole picture together.
import browser

import ../rules/depot { Depot }
import ./belts { Arrows, draw_belts, draw_diverters }
import ./building { draw_building }
import ./painter { Painter }

pub fn draw_scene(painter: Painter, depot: Depot, arrows: Arrows) {
  painter.pen.reset_transform()
  painter.pen.clear_rect(0, 0, painter.pen.canvas.width, painter.pen.canvas.height)
  painter.pen.line_cap = :round
  painter.pen.line_join = :round
  draw_building(painter, depot.plan)
  draw_belts(painter, depot.plan, depot.ended_at else depot.tick)
  draw_diverters(painter, depot.plan, arrows)
}
