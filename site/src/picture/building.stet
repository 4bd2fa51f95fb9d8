// The depot's floor and its two far walls.
import browser

import ../rules/grid { Cell }
import ../rules/plan { Plan }
import ./camera { Point, point, upward }
import ./painter { Painter, hsl, ink, yellow }

pub const floor_level = -0.22
pub const yard_level = -0.8

const wall_height = 1.55
const wall_thickness = 0.18
const concrete = hsl(38.0, 30.0, 80.0)
const plaster = hsl(192.0, 32.0, 47.0)

// The southeast corner of the tiles that a plan uses.
pub fn far_corner(plan: Plan) -> Cell {
  cells = plan.tiles.keys()
  Cell {
    column: cells.map(it => it.column).max() else 0,
    row: cells.map(it => it.row).max() else 0,
  }
}

// The northwest corner of the floor, and its size.
fn extent(far: Cell) -> (Point, Point) {
  (point(-0.5, -1.1, floor_level), point(F64(far.column) + 1.0, F64(far.row) + 2.2, 0.0))
}

// The points that have to be in view: the building, and the yard where the trucks stand.
pub fn landmarks(plan: Plan) -> List<Point> {
  (corner, size) = extent(far_corner(plan))
  [
    corner + point(-0.3, size.y, 0.0),
    corner + upward(wall_height + 0.4),
    corner + point(size.x + 3.5, 1.0, 0.0),
    corner + point(size.x, -0.3, 0.0),
    corner + size + point(3.3, 0.0, yard_level),
  ]
}

// The builder leaves out the joints in the concrete, which don't line up with its grid.
pub fn draw_building(painter: Painter, far: Cell, has_joints: Bool = true) {
  (corner, size) = extent(far)
  depth = floor_level - yard_level
  rim = point(wall_thickness, wall_thickness, depth)
  painter.block(corner - rim, size + rim, concrete)
  if has_joints { draw_joints(painter, corner, size) }
  draw_floor_markings(painter, corner, size)
  draw_north_wall(painter, corner, size.x)
  west_wall = point(wall_thickness, size.y + wall_thickness, wall_height)
  painter.open_block(corner - point(wall_thickness, wall_thickness, 0.0), west_wall, plaster)
  painter.on_east_face(corner, point(0.0, size.y, wall_height))
  painter.rectangle(0.0, 0.0, size.y, wall_height, plaster.facing(point(1.0, 0.0, 0.0)))
  draw_cladding(painter, size.y)
}

fn draw_joints(painter: Painter, corner: Point, size: Point) {
  painter.on_level(corner)
  for x in 2..size.x.to_int_clamped() by 2 {
    painter.rectangle(F64(x), 0.0, 0.025, size.y, "#0001")
  }

  for y in 2..size.y.to_int_clamped() by 2 {
    painter.rectangle(0.0, F64(y), size.x, 0.025, "#0001")
  }
}

fn draw_floor_markings(painter: Painter, corner: Point, size: Point) {
  painter.on_level(corner)
  painter.rectangle(0.0, 0.0, size.x, 0.28, "#0002")
  painter.rectangle(0.0, 0.28, 0.2, size.y - 0.28, "#0002")

  // The edge of the loading dock has hazard stripes.
  painter.rectangle(size.x - 0.2, 0.0, 0.2, size.y, yellow)
  for stripe in 0..(size.y * 2.0).to_int_clamped() {
    painter.rectangle(size.x - 0.2, F64(stripe) / 2.0 + 0.2, 0.2, 0.25, ink)
  }
}

fn draw_north_wall(painter: Painter, corner: Point, length: F64) {
  (start, size) =
    (corner - point(0.0, wall_thickness, 0.0), point(length, wall_thickness, wall_height))
  painter.block(start, size, plaster)
  painter.on_south_face(start, size)
  draw_cladding(painter, length)
  for window_number in 0..((length - 5.0) / 2.4).to_int_clamped() {
    x = 0.8 + F64(window_number) * 2.4
    painter.rectangle(x, 0.22, 1.66, 0.62, "#d7e6e4", radius: 0.05)
    for pane in 0..3 {
      painter.rectangle(x + 0.06 + F64(pane) * 0.53, 0.29, 0.48, 0.48, "#232c52")
    }
  }

  if length < 5.0 { return }
  painter.rectangle(length - 4.5, 0.25, 4.0, 0.8, yellow, radius: 0.08)
  painter.write("↑↑ THIS WAY UP", length - 2.5, 0.65, 0.42, ink)
}

fn draw_cladding(painter: Painter, length: F64) {
  for rib in 1..(length * 3.0).to_int_clamped() {
    painter.rectangle(F64(rib) / 3.0, 0.0, 0.04, wall_height, "#0001")
  }

  painter.rectangle(0.0, wall_height - 0.25, length, 0.25, "#0003")
}
