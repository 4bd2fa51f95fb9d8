// Puts the whole picture together.
import browser

import ../rules/depot { Depot }
import ../rules/plan { Plan }
import ../rules/timetable { in_seconds }
import ../rules/traffic { Rider }
import ./belts { Arrows, draw_belts, draw_diverters }
import ./boxes
import ./building { draw_building }
import ./camera { point_at }
import ./painter { Painter }
import ./pose { pose_of }

pub fn draw_scene(painter: Painter, depot: Depot, arrows: Arrows) {
  painter.pen.reset_transform()
  painter.pen.clear_rect(0, 0, painter.pen.canvas.width, painter.pen.canvas.height)
  painter.pen.line_cap = :round
  painter.pen.line_join = :round
  draw_building(painter, depot.plan)
  draw_belts(painter, depot.plan, depot.ended_at else depot.tick)
  draw_diverters(painter, depot.plan, arrows)
  for rider in depot.traffic.riders.sorted_by(it => painter.camera.nearness(point_at(it.at))) {
    draw_rider(painter, rider, depot.plan)
  }

  for rider in depot.traffic.riders {
    if not rider.parcel.is_smashed() {
      boxes.draw_tags(painter, rider.parcel, pose_of(rider, depot.plan))
    }
  }
}

fn draw_rider(painter: Painter, rider: Rider, plan: Plan) {
  ground = point_at(rider.at)
  if plan.device_at(rider.at.cell()) != some(:ramp) { boxes.draw_shadow(painter, ground) }
  if rider.parcel.is_smashed() {
    boxes.draw_wreck(painter, rider.parcel, ground, in_seconds(rider.still_for))
  } else {
    boxes.draw_box_with_arrow(painter, rider.parcel, pose_of(rider, plan))
  }
}
