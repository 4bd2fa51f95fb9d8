// The trucks, with their loads.
import browser

import ../rules/depot { Depot }
import ../rules/parcel { Parcel, Truck }
import ../rules/shifts { Visit }
import ../rules/timetable { in_seconds }
import ./boxes { color_of, draw_box }
import ./building { yard_level }
import ./camera { Point, middle_of, point, upward }
import ./painter { Painter, hsl, ink }
import ./pose { box_size, eased, resting }

const half_width = 0.72
const bed_length = 2.15

// How far a docked truck's tail is from the middle of its bay.
pub const tail_gap = 0.56

// A truck can hide part of the one that's north of it, whatever their letters are.
pub fn draw_trucks(painter: Painter, depot: Depot) {
  for visit in depot.shift.visits.sorted_by(it => bay_of(depot, it.truck).y) {
    bay = bay_of(depot, visit.truck)
    draw_parking_space(painter, visit.truck, bay)
    away = distance_away(depot, visit)
    if away >= 8.0 { continue }
    tail = bay + point(tail_gap + away, 0.0, 0.0)
    painter.pen.global_alpha = 1.0 - eased(away / 4.0 - 1.0)
    draw_bed(painter, visit.truck, tail)
    draw_load(painter, depot, visit.truck, tail)
    draw_cab(painter, visit.truck, tail + point(bed_length, 0.0, 0.0))
    painter.pen.global_alpha = 1
  }
}

fn bay_of(depot: Depot, truck: Truck) -> Point {
  middle_of(depot.plan.cell_of(:bay(truck)) else panic("a truck has no bay"))
}

// A truck backs in just before it's due, and pulls out when its time or the shift is up.
fn distance_away(depot: Depot, visit: Visit) -> F64 {
  now = in_seconds(depot.tick)
  leaves = min(F64(visit.leaves), depot.ended_at.map(tick => in_seconds(tick) + 0.7) else now)
  seconds = max(0.0, max(F64(visit.arrives) - now, now - leaves))
  2.0 * seconds * seconds
}

fn draw_parking_space(painter: Painter, truck: Truck, bay: Point) {
  painter.on_level(bay + point(0.5, 0.0, yard_level))
  painter.rectangle(0.1, -0.88, 3.2, 1.76, "#ffffff0d", radius: 0.1)
  painter.outline("#ffffff38", 0.04)
  painter.write("{truck.letter} · {truck.town}", 1.4, -0.3, 0.5, color_of(truck).css(light: 0.85))
}

fn draw_bed(painter: Painter, truck: Truck, tail: Point) {
  painter.on_level(tail + upward(yard_level))
  painter.rectangle(0.0, -0.7, 3.15, 1.55, "#151930", radius: 0.15)
  (corner, size) =
    (tail + point(0.0, -half_width, -0.34), point(bed_length, half_width * 2.0, 0.34))
  painter.block(corner, size, color_of(truck))
  painter.rectangle(
    0.05,
    0.06,
    size.x - 0.1,
    size.y - 0.12,
    hsl(color_of(truck).hue, 25.0, 30.0).css(),
  )
  for x in [0.45, 1.05] { draw_wheel(painter, tail + point(x, half_width, 0.0)) }
}

fn draw_cab(painter: Painter, truck: Truck, back: Point) {
  (corner, size) = (back + point(0.04, -half_width, -0.55), point(0.9, half_width * 2.0, 1.1))
  painter.block(corner, size, color_of(truck))
  painter.write(truck.letter, size.x / 2.0, half_width, 0.85, ink)
  painter.on_south_face(corner, size)
  painter.rectangle(0.3, 0.14, 0.52, 0.42, ink, radius: 0.07)
  painter.on_east_face(corner, size)
  painter.rectangle(0.1, 0.14, size.y - 0.2, 0.46, ink, radius: 0.07)
  for x in [0.24, size.y - 0.24] { painter.disc(x, 0.85, 0.12, "#fff6c8") }
  draw_wheel(painter, back + point(0.5, half_width, 0.0))
}

fn draw_wheel(painter: Painter, above: Point) {
  painter.on_plane(above + point(0.0, 0.02, yard_level + 0.28), point(1.0, 0.0, 0.0), upward(-1.0))
  painter.disc(0.0, 0.0, 0.28, "#0b0d18")
  painter.disc(0.0, 0.0, 0.12, "#aebad1")
}

// The parcels that are on a truck, in the order that they came, with the tick of each.
fn load_of(depot: Depot, truck: Truck) -> List<(Int, Parcel)> {
  var load = List<(Int, Parcel)>()
  for journey in depot.journeys {
    if journey.fate() != :loaded or journey.parcel.known_truck() != truck { continue }
    if journey.milestones.last() is some(end) { load.push((end.tick, journey.parcel)) }
  }

  load.sorted_by(it => it.0)
}

// A layer has six boxes, and fills from the cab backward.
fn place_in_load(index: Int) -> Point {
  point(1.76 - F64(index % 6 / 2) * 0.69, F64(index % 2) * 0.68 - 0.34, F64(index / 6) * box_size)
}

// Where each of a truck's boxes is, from the middle of its tail.
pub fn placed_load(depot: Depot, truck: Truck) -> List<(Point, Parcel)> {
  var placed = List<(Point, Parcel)>()
  for index, (tick, parcel) in load_of(depot, truck) {
    // Each box is tossed from the bay to its place, over any that are in between. It lines up with
    // its own side of the truck first, to miss the box that will be beside it.
    part = min(1.0, in_seconds(depot.tick - tick) * 2.0)
    place = place_in_load(index)
    hop = upward((1.2 + 5.0 * place.z) * part * (1.0 - part))
    straight = point(-tail_gap, 0.0, 0.0).mix(place, eased(part))
    placed.push((point(straight.x, place.y * eased(part * 3.0), straight.z) + hop, parcel))
  }

  placed
}

fn draw_load(painter: Painter, depot: Depot, truck: Truck, tail: Point) {
  placed = placed_load(depot, truck)
  for (ground, parcel) in placed.sorted_by(it => (it.0.z, painter.camera.nearness(it.0))) {
    draw_box(painter, parcel, resting(parcel.orientation, tail + ground))
  }
}
