// The belts, and the diverters that are set into them.
import browser
import math { pi, tau }

import ../rules/grid { Heading, tile_steps }
import ../rules/plan { Diverter, Plan }
import ../rules/tiles { Tiles }
import ./building { floor_level }
import ./camera { along, middle_of, point, upward }
import ./painter { Painter, ink, yellow }

pub const belt_width = 0.8
pub const rubber = "#343a4d"

pub fn draw_belts(painter: Painter, tiles: Tiles, tick: Int) {
  stroke_belts(painter, tiles, floor_level - 0.06, "#0002", belt_width + 0.3)

  // A stack of outlines makes the frame's sides, round corners and all.
  for layer in reverse 1..=3 {
    stroke_belts(painter, tiles, floor_level * F64(layer) / 3.0, "#5a6785", belt_width + 0.14)
  }

  stroke_belts(painter, tiles, 0.0, "#aebad1", belt_width + 0.14)
  stroke_belts(painter, tiles, 0.0, rubber, belt_width)
  draw_treads(painter, tiles, tick)
}

fn stroke_belts(painter: Painter, tiles: Tiles, height: F64, color: Str, width: F64) {
  painter.on_level(upward(height))
  painter.pen.begin_path()
  for cell, tile in tiles {
    for exit in tile.exits {
      // On an unfinished floor, a belt that leads nowhere stays on its own tile.
      end = middle_of(cell) + along(exit) * (if tiles.has(cell.next(exit)) { 1.0 } else { 0.02 })
      painter.pen.move_to(cell.column, cell.row)
      painter.pen.line_to(end.x, end.y)
    }
  }

  painter.outline(color, width)
}

// The treads move a step in each tick, just as the boxes do.
fn draw_treads(painter: Painter, tiles: Tiles, tick: Int) {
  shift = F64(tick % (tile_steps / 2)) / F64(tile_steps)
  painter.pen.begin_path()
  for cell, tile in tiles {
    exit = tile.exits.first() else continue
    if not tiles.has(cell.next(exit)) { continue }
    (forward, side) = (along(exit), along(exit.turned(:left)) * 0.2)
    for offset in [shift, shift + 0.5] {
      tip = middle_of(cell) + forward * (offset + 0.07)
      tail = tip - forward * 0.14
      painter.pen.move_to(tail.x + side.x, tail.y + side.y)
      painter.pen.line_to(tip.x, tip.y)
      painter.pen.line_to(tail.x - side.x, tail.y - side.y)
    }
  }

  painter.outline("#59627e", 0.05)
}

// The angle at which each diverter's arrow is drawn, which lags a moment behind a flip.
pub type Arrows { angles: Map<Int, F64> }

pub fn Arrows.new() -> Arrows { Arrows { angles: Map() } }

pub fn Arrows.swing(edit self, plan: Plan, seconds: F64) {
  for diverter in plan.diverters() {
    target = angle_of(diverter.exit)
    behind = (target - @angle(diverter) + pi).floor_mod(tau) - pi
    @angles[diverter.number] = target - behind * (-25.0 * seconds).exp()
  }
}

fn Arrows.angle(self, diverter: Diverter) -> F64 {
  @angles.get(diverter.number) else angle_of(diverter.exit)
}

fn angle_of(heading: Heading) -> F64 { F64(heading.dy).atan2(F64(heading.dx)) }

const diverter_arrow = [
  (-0.28, -0.11), (0.5, -0.11), (0.5, -0.3), (0.95, 0.0), (0.5, 0.3), (0.5, 0.11), (-0.28, 0.11),
]

// Boxes can hide these arrows, so during a shift each has a copy on its diverter's badge.
pub fn draw_diverters(painter: Painter, diverters: [Diverter], arrows: Arrows) {
  for diverter in diverters {
    angle = arrows.angle(diverter)
    painter.on_level(middle_of(diverter.cell), forward: point(angle.cos(), angle.sin(), 0.0))
    painter.disc(0.0, 0.0, 0.52, ink)
    painter.outline(yellow, 0.06)
    painter.shape(diverter_arrow, yellow)
    painter.outline(ink, 0.03)
  }
}
