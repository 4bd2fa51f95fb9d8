// Draws each tile's machine, for the game and for the builder.
import browser

import ../rules/grid { Cell, Heading }
import ../rules/tiles { Tiles }
import ./camera { Point, along, middle_of, point }
import ./machines
import ./painter { Painter }

pub const idle_light = "#8fd8ff"

// Draws the parts of the machines that never hide a box.
pub fn draw_fixtures(painter: Painter, tiles: Tiles, light_at: fn(Cell) -> Literal) {
  for cell, tile in tiles {
    middle = middle_of(cell)
    match tile.device {
      :intake => machines.draw_intake_mouth(painter, middle)
      :ramp => if not machines.faces_away(tile.exit()) {
        machines.draw_ramp(painter, middle, tile.exit())
      }
      :post(hand) => machines.draw_turning_mark(painter, middle, tile.exit(), hand)
      :scanner => machines.draw_scanner_pad(painter, middle, light_at(cell))
      :belt | :drop | :diverter(_) | :bay(_) => {}
    }
  }
}

// A name is left out where it would be painted across a belt, or across another name.
pub fn draw_names(painter: Painter, tiles: Tiles) {
  var painted = Set<Cell>()
  for cell, tile in tiles {
    name = match tile.device {
      :drop => "DROP"
      :post(_) => "POST"
      :scanner => "SCAN"
      else => continue
    }

    beside = machines.cell_of_name(cell, tile.exit())
    if tiles.has(beside) or painted.has(beside) { continue }
    painted.add(beside)
    machines.draw_name(painter, name, middle_of(cell), tile.exit())
  }
}

// A part of a machine that stands up, and so can hide another or be hidden by it.
pub type Upright =
  | hood(Cell)
  | ramp(Cell, Heading)
  | post
  | scanner_pole(Cell, Heading)
  | scanner_head(Cell, Heading)

// Each comes with the point by which it's sorted.
pub fn uprights_in(tiles: Tiles) -> List<(Point, Upright)> {
  var uprights = List<(Point, Upright)>()
  for cell, tile in tiles {
    middle = middle_of(cell)
    match tile.device {
      :intake => uprights.push((middle + point(0.75, 0.0, 0.0), :hood(cell)))
      :ramp if machines.faces_away(tile.exit()) =>
        uprights.push((middle + along(tile.exit()) * 0.9, :ramp(cell, tile.exit())))
      :post(hand) => uprights.push((machines.post_foot(middle, tile.exit(), hand), :post))
      :scanner => {
        uprights.push((middle - point(0.6, 0.6, 0.0), :scanner_pole(cell, tile.exit())))
        uprights.push((middle + point(0.3, 0.3, 0.0), :scanner_head(cell, tile.exit())))
      }
      else => {}
    }
  }

  uprights
}

pub fn draw_upright(painter: Painter, upright: Upright, at: Point, light_at: fn(Cell) -> Literal) {
  match upright {
    :hood(cell) => machines.draw_intake_hood(painter, middle_of(cell))
    :ramp(cell, heading) => machines.draw_ramp(painter, middle_of(cell), heading)
    :post => machines.draw_post(painter, at)
    :scanner_pole(cell, heading) => machines.draw_scanner_pole(painter, middle_of(cell), heading)
    :scanner_head(cell, heading) =>
      machines.draw_scanner_head(painter, middle_of(cell), heading, light_at(cell))
  }
}
