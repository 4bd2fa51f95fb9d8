// Puts the whole picture together, from the back to the front.
import browser

import ../rules/depot { Depot }
import ../rules/forecast { Forecast }
import ../rules/grid { Cell }
import ../rules/plan { Plan }
import ../rules/timetable { in_seconds }
import ../rules/traffic { Rider }
import ./belts { Arrows, draw_belts, draw_diverters }
import ./boxes
import ./building { draw_building, far_corner }
import ./camera { Point, point_at }
import ./cat { draw_cat }
import ./effects { draw_notice }
import ./fittings { Upright, draw_fixtures, draw_names, draw_upright, idle_light, uprights_in }
import ./painter { Painter, green, red }
import ./pose { pose_of }
import ./routes { draw_forecast }
import ./trucks { draw_trucks }

pub fn draw_scene(painter: Painter, depot: Depot, arrows: Arrows, forecast: Forecast?) {
  painter.clear()
  draw_building(painter, far_corner(depot.plan))
  if depot.shift.cat_bed is some(bed) { draw_cat(painter, bed, in_seconds(depot.tick)) }
  draw_belts(painter, depot.plan.tiles, depot.ended_at else depot.tick)
  if forecast is some(ahead) { draw_forecast(painter, ahead) }
  draw_names(painter, depot.plan.tiles)
  draw_fixtures(painter, depot.plan.tiles, cell => scanner_light(depot, cell))
  draw_diverters(painter, depot.plan.diverters(), arrows)
  for (at, figure) in figures_in(depot).sorted_by(it => painter.camera.nearness(it.0)) {
    draw_figure(painter, depot, figure, at)
  }

  draw_trucks(painter, depot)
  for rider in depot.traffic.riders {
    if rider.parcel.is_smashed() { continue }
    boxes.draw_tags(painter, rider.parcel, pose_of(rider, depot.plan))
  }

  for journey in depot.journeys { draw_notice(painter, journey, depot.tick) }
}

type Figure = rider(index: Int) | upright(Upright)

// Each figure comes with the point by which it's sorted.
fn figures_in(depot: Depot) -> List<(Point, Figure)> {
  var figures = List<(Point, Figure)>()
  for index, rider in depot.traffic.riders { figures.push((point_at(rider.at), :rider(index))) }
  for (at, upright) in uprights_in(depot.plan.tiles) { figures.push((at, :upright(upright))) }
  figures
}

fn draw_figure(painter: Painter, depot: Depot, figure: Figure, at: Point) {
  match figure {
    :rider(index) => draw_rider(painter, depot.traffic.riders[index], depot.plan)
    :upright(upright) => draw_upright(painter, upright, at, cell => scanner_light(depot, cell))
  }
}

fn draw_rider(painter: Painter, rider: Rider, plan: Plan) {
  ground = point_at(rider.at)
  if plan.device_at(rider.at.cell()) is not some(:ramp) { boxes.draw_shadow(painter, ground) }
  if rider.parcel.is_smashed() {
    boxes.draw_wreck(painter, rider.parcel, ground, in_seconds(rider.still_for))
  } else {
    boxes.draw_box_with_arrow(painter, rider.parcel, pose_of(rider, plan))
  }
}

// A scanner flashes green when it reads a label, and red when it can't.
fn scanner_light(depot: Depot, cell: Cell) -> Literal {
  for journey in depot.journeys {
    latest = journey.milestones.last() else continue
    if latest.at == cell.center() and in_seconds(depot.tick - latest.tick) < 0.5 {
      return if latest.event == :unread { red } else { green }
    }
  }

  idle_light
}
