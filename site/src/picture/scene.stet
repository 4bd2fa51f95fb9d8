// Puts the whole picture together, from the back to the front.
import browser

import ../rules/depot { Depot }
import ../rules/forecast { Forecast }
import ../rules/grid { Cell, Heading }
import ../rules/plan { Plan }
import ../rules/timetable { in_seconds }
import ../rules/traffic { Rider }
import ./belts { Arrows, draw_belts, draw_diverters }
import ./boxes
import ./building { draw_building }
import ./camera { Point, along, middle_of, point, point_at }
import ./cat { draw_cat }
import ./effects { draw_notice }
import ./machines
import ./painter { Painter, green, red }
import ./pose { pose_of }
import ./routes { draw_forecast }
import ./trucks { draw_trucks }

pub fn draw_scene(painter: Painter, depot: Depot, arrows: Arrows, forecast: Forecast?) {
  painter.clear()
  draw_building(painter, depot.plan)
  if depot.shift.cat_bed is some(bed) { draw_cat(painter, bed, in_seconds(depot.tick)) }
  draw_belts(painter, depot.plan, depot.ended_at else depot.tick)
  if forecast is some(ahead) { draw_forecast(painter, ahead) }
  draw_names(painter, depot.plan)
  draw_fixtures(painter, depot)
  draw_diverters(painter, depot.plan, arrows)
  for (at, figure) in figures_in(depot).sorted_by(it => painter.camera.nearness(it.0)) {
    draw_figure(painter, depot, figure, at)
  }

  draw_trucks(painter, depot)
  for rider in depot.traffic.riders {
    if rider.parcel.is_smashed() { continue }
    boxes.draw_tags(painter, rider.parcel, pose_of(rider, depot.plan))
  }

  for journey in depot.journeys { draw_notice(painter, journey, depot.tick) }
}

// Draws the parts of the machines that never hide a box.
fn draw_fixtures(painter: Painter, depot: Depot) {
  for cell, tile in depot.plan.tiles {
    middle = middle_of(cell)
    match tile.device {
      :intake => machines.draw_intake_mouth(painter, middle)
      :ramp => if not machines.faces_away(tile.exit()) {
        machines.draw_ramp(painter, middle, tile.exit())
      }
      :post(hand) => machines.draw_turning_mark(painter, middle, tile.exit(), hand)
      :scanner => machines.draw_scanner_pad(painter, middle, scanner_light(depot, cell))
      :belt | :drop | :diverter(_) | :bay(_) => {}
    }
  }
}

// A name is left out where it would be painted across a belt, or across another name.
fn draw_names(painter: Painter, plan: Plan) {
  var painted = Set<Cell>()
  for cell, tile in plan.tiles {
    name = match tile.device {
      :drop => "DROP"
      :post(_) => "POST"
      :scanner => "SCAN"
      else => continue
    }

    beside = machines.cell_of_name(cell, tile.exit())
    if plan.tiles.has(beside) or painted.has(beside) { continue }
    painted.add(beside)
    machines.draw_name(painter, name, middle_of(cell), tile.exit())
  }
}

// Something that stands up, and so can hide another or be hidden by it.
type Figure =
  | rider(index: Int)
  | hood(Cell)
  | ramp(Cell, Heading)
  | post
  | scanner_pole(Cell, Heading)
  | scanner_head(Cell, Heading)

// Each figure comes with the point by which it's sorted.
fn figures_in(depot: Depot) -> List<(Point, Figure)> {
  var figures = List<(Point, Figure)>()
  for index, rider in depot.traffic.riders { figures.push((point_at(rider.at), :rider(index))) }
  for cell, tile in depot.plan.tiles {
    middle = middle_of(cell)
    match tile.device {
      :intake => figures.push((middle + point(0.75, 0.0, 0.0), :hood(cell)))
      :ramp if machines.faces_away(tile.exit()) =>
        figures.push((middle + along(tile.exit()) * 0.9, :ramp(cell, tile.exit())))
      :post(hand) => figures.push((machines.post_foot(middle, tile.exit(), hand), :post))
      :scanner => {
        figures.push((middle - point(0.6, 0.6, 0.0), :scanner_pole(cell, tile.exit())))
        figures.push((middle + point(0.3, 0.3, 0.0), :scanner_head(cell, tile.exit())))
      }
      else => {}
    }
  }

  figures
}

fn draw_figure(painter: Painter, depot: Depot, figure: Figure, at: Point) {
  match figure {
    :rider(index) => draw_rider(painter, depot.traffic.riders[index], depot.plan)
    :hood(cell) => machines.draw_intake_hood(painter, middle_of(cell))
    :ramp(cell, heading) => machines.draw_ramp(painter, middle_of(cell), heading)
    :post => machines.draw_post(painter, at)
    :scanner_pole(cell, heading) => machines.draw_scanner_pole(painter, middle_of(cell), heading)
    :scanner_head(cell, heading) =>
      machines.draw_scanner_head(painter, middle_of(cell), heading, scanner_light(depot, cell))
  }
}

fn draw_rider(painter: Painter, rider: Rider, plan: Plan) {
  ground = point_at(rider.at)
  if plan.device_at(rider.at.cell()) is not some(:ramp) { boxes.draw_shadow(painter, ground) }
  if rider.parcel.is_smashed() {
    boxes.draw_wreck(painter, rider.parcel, ground, in_seconds(rider.still_for))
  } else {
    boxes.draw_box_with_arrow(painter, rider.parcel, pose_of(rider, plan))
  }
}

// A scanner flashes green when it reads a label, and red when it can't.
fn scanner_light(depot: Depot, cell: Cell) -> Literal {
  for journey in depot.journeys {
    latest = journey.milestones.last() else continue
    if latest.at == cell.center() and in_seconds(depot.tick - latest.tick) < 0.5 {
      return if latest.event == :unread { red } else { green }
    }
  }

  "#8fd8ff"
}
