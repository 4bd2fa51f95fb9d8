// The intake, the drops, the posts and the scanners.
import browser
import math { pi }

import ../rules/grid { Cell, Hand, Heading }
import ./belts { belt_width }
import ./building { floor_level }
import ./camera { Point, along, point, upward }
import ./painter { Painter, hsl, ink, paper, yellow }
import ./pose { ramp_height }

const housing = hsl(222.0, 30.0, 88.0)
const drop_paint = hsl(14.0, 95.0, 64.0)
const post_paint = "#22d3c5"

const hood_corner = point(-0.5, -0.54, floor_level)
const hood_size = point(0.84, 1.04, 1.0)

pub fn draw_intake_mouth(painter: Painter, middle: Point) {
  painter.on_east_face(middle + hood_corner, hood_size)
  painter.rectangle(0.0, 0.0, hood_size.y, hood_size.z, yellow)
  painter.rectangle(0.1, 0.12, hood_size.y - 0.2, hood_size.z - 0.12, ink)
}

pub fn draw_intake_hood(painter: Painter, middle: Point) {
  painter.open_block(middle + hood_corner, hood_size, housing)
  painter.write("IN", hood_size.x / 2.0, hood_size.y / 2.0, 0.46, ink)
}

// The camera is to the southeast, so a ramp that runs this way lands its boxes behind itself.
pub fn faces_away(heading: Heading) -> Bool { heading is :north | :west }

// The ramp climbs across its own tile, and ends in a ledge at the edge of the drop's.
pub fn draw_ramp(painter: Painter, middle: Point, heading: Heading) {
  forward = along(heading)
  near_side = point(forward.y.abs(), forward.x.abs(), 0.0)
  foot = middle - forward * 0.5
  half = belt_width / 2.0 + 0.07

  painter.on_plane(foot + near_side * half, forward, upward(1.0))
  profile = [(0.0, floor_level), (0.0, 0.0), (1.0, ramp_height), (1.0, floor_level)]
  painter.shape(profile, drop_paint.facing(near_side))
  if not faces_away(heading) {
    painter.on_plane(foot + forward, near_side, upward(1.0))
    painter.rectangle(-half, 0.0, half * 2.0, ramp_height, drop_paint.facing(forward))
  }

  painter.on_plane(foot, forward + upward(ramp_height), near_side)
  painter.rectangle(0.0, -half, 1.0, half * 2.0, drop_paint.css())
  painter.rectangle(0.0, -0.36, 0.9, 0.72, "#8a3a26")
  for cleat in 1..=4 {
    painter.rectangle(F64(cleat) * 0.18, -0.36, 0.05, 0.72, drop_paint.css())
  }
}

pub fn post_foot(middle: Point, heading: Heading, hand: Hand) -> Point {
  middle + along(heading.turned(hand)) * 0.52 - along(heading) * 0.32
}

// A curved arrow on the belt shows which way the post turns a box.
pub fn draw_turning_mark(painter: Painter, middle: Point, heading: Heading, hand: Hand) {
  painter.on_plane(middle + along(heading) * 0.05, along(heading), along(heading.turned(hand)))
  painter.disc(0.0, 0.0, 0.42, "#17454f")
  painter.pen.begin_path()
  painter.pen.arc(0, 0, 0.24, -1.35 * pi, 0)
  painter.outline(post_paint, 0.08)
  painter.shape([(0.08, -0.02), (0.4, -0.02), (0.22, 0.22)], post_paint)
}

pub fn draw_post(painter: Painter, foot: Point) {
  for slice in 0..16 {
    painter.on_level(foot + upward(F64(slice) * 0.05 - 0.1))
    painter.disc(0.0, 0.0, 0.11, if slice / 4 % 2 == 0 { "#12988f" } else { paper })
  }

  painter.disc(0.0, 0.0, 0.11, post_paint)
  painter.outline(ink, 0.02)
}

const scanner_height = 1.45

// The pole stands on the far side of the belt, which is its north or its west.
fn beside_belt(heading: Heading, at: Point) -> Point {
  if heading.dx == 0 { point(at.y, at.x, at.z) } else { at }
}

pub fn draw_scanner_pole(painter: Painter, middle: Point, heading: Heading) {
  foot = middle + beside_belt(heading, point(-0.07, -0.66, floor_level))
  painter.block(foot, point(0.14, 0.14, scanner_height - floor_level), housing)
}

// The head hangs over the belt, and shines a cone of this color straight down.
pub fn draw_scanner_head(painter: Painter, middle: Point, heading: Heading, light: Str) {
  lens = painter.camera.stretch(upward(scanner_height)).y / painter.camera.scale
  painter.pen.global_alpha = 0.3
  painter.on_sign(middle)
  painter.shape([(-0.12, lens), (0.12, lens), (0.42, 0.0), (-0.42, 0.0)], light)
  painter.pen.global_alpha = 1

  top = middle + upward(scanner_height)
  elbow = top + beside_belt(heading, point(-0.07, -0.66, 0.0))
  painter.block(elbow, beside_belt(heading, point(0.14, 0.5, 0.14)), housing)
  (corner, size) = (top + point(-0.3, -0.22, -0.08), point(0.6, 0.44, 0.3))
  painter.block(corner, size, housing)
  painter.rectangle(0.1, 0.1, 0.4, 0.24, light, radius: 0.1)
  painter.outline(ink, 0.03)
}

pub fn draw_scanner_pad(painter: Painter, middle: Point, light: Str) {
  painter.on_level(middle)
  painter.disc(0.0, 0.0, 0.42, "#fff2")
  painter.outline(light, 0.05)
}

// Paints a device's name on the floor beside it. The camera is always to the southeast, so a word
// that runs east or north is never upside down.
pub fn draw_name(painter: Painter, name: Str, middle: Point, heading: Heading) {
  reading: Heading = if heading.dx == 0 { :north } else { :east }
  painter.on_level(place_of_name(middle, heading), forward: along(reading))
  painter.write(name, 0.0, 0.0, 0.32, "#6b5f4c")
}

// The tile that a device's name is painted on.
pub fn cell_of_name(cell: Cell, heading: Heading) -> Cell {
  cell.next(if heading.dx == 0 { :west } else { :south })
}

pub fn place_of_name(middle: Point, heading: Heading) -> Point {
  middle
    + if heading.dx == 0 { point(-0.98, 0.1, floor_level) } else { point(-0.1, 0.86, floor_level) }
}
