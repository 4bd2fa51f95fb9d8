// Draws a floor that's being built. The camera looks steeply down and squarely at it, so that its
// tiles are rectangles that a finger can hit, and no machine hides one.
import browser
import vectors { vec2 }

import ../rules/floor { Floor, floor_columns, floor_rows }
import ../rules/grid { Cell }
import ../rules/plan { Diverter }
import ../rules/survey { survey_of }
import ../rules/tiles { Tile }
import ./belts { Arrows, draw_belts, draw_diverters }
import ./boxes { color_of }
import ./building { draw_building, floor_level }
import ./camera { Camera, Pixel, Point, along, looking_at, middle_of, point, upward }
import ./fittings { draw_fixtures, draw_names, draw_upright, idle_light, uprights_in }
import ./painter { Painter, ink, yellow }

const pitch = 1.2
const last_cell = Cell { column: floor_columns - 1, row: floor_rows - 1 }

// The outer corners of the first tile and the last.
pub const grid_corners = [point(-0.5, -0.5, 0.0), middle_of(last_cell) + point(0.5, 0.5, 0.0)]

// Tiles that are smaller than this many pixels get the room that the walls would take.
const roomy_scale = 40.0

// As in a shift, a tall canvas has the west at its top.
pub fn is_turned(size: Pixel) -> Bool { size.y > size.x }

pub fn worksite_camera(size: Pixel) -> Camera {
  degrees = if is_turned(size) { 90.0 } else { 0.0 }
  camera = looking_at(upward(0.0), degrees, 1.0, vec2(0.0, 0.0), pitch: pitch)
  roomy = camera.fitted_to(grid_with_margin(1.4), size)
  if roomy.scale >= roomy_scale { roomy } else { camera.fitted_to(grid_with_margin(0.15), size) }
}

fn grid_with_margin(tiles: F64) -> List<Point> {
  [grid_corners[0] - point(tiles, tiles, 0.0), grid_corners[1] + point(tiles, tiles, 0.0)]
}

pub fn draw_worksite(painter: Painter, floor: Floor) {
  tiles = survey_of(floor).tiles
  painter.clear()
  draw_building(painter, last_cell, has_joints: false)
  draw_compass(painter)
  draw_belts(painter, tiles, 0)
  draw_names(painter, tiles)
  draw_fixtures(painter, tiles, _ => idle_light)
  for cell, tile in tiles { draw_marking(painter, cell, tile) }
  for (at, upright) in uprights_in(tiles).sorted_by(it => painter.camera.nearness(it.0)) {
    draw_upright(painter, upright, at, _ => idle_light)
  }

  for cell, tile in tiles { draw_sign(painter, cell, tile) }
}

// The faults speak of the west and the east, which move when a phone is turned.
fn draw_compass(painter: Painter) {
  for (word, x) in [("WEST", 0.1), ("EAST", F64(last_cell.column) - 0.1)] {
    painter.on_level(point(x, F64(last_cell.row) / 2.0, floor_level), forward: along(:north))
    painter.write(word, 0.0, 0.0, 0.6, "#0002")
  }
}

const belt_arrow = [(-0.2, -0.2), (0.22, 0.0), (-0.2, 0.2), (-0.08, 0.0)]

// Nothing moves here, so each belt has an arrow that shows its way.
fn draw_marking(painter: Painter, cell: Cell, tile: Tile) {
  match tile.device {
    :belt | :drop => {
      painter.on_level(middle_of(cell), forward: along(tile.exit()))
      painter.shape(belt_arrow, "#aebad1")
    }
    :diverter(number) =>
      draw_diverters(painter, [Diverter { number, cell, exit: tile.exit() }], Arrows())
    else => {}
  }
}

fn draw_sign(painter: Painter, cell: Cell, tile: Tile) {
  (word, color, radius) = match tile.device {
    :diverter(number) => ("{number}", Text(yellow), 0.28)
    :bay(truck) => (Text(truck.letter), color_of(truck).css(), 0.4)
    else => return
  }

  painter.on_sign(middle_of(cell))
  painter.disc(0.0, 0.0, radius, color)
  painter.outline(ink, 0.04)
  painter.write(word, 0.0, 0.0, radius * 1.5, ink)
}
