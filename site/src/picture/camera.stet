// Projects the depot onto the canvas. Points in the depot are measured in tiles, and z is the
// height above the belts.
import vectors { Vec2, Vec3, vec2, vec3 }

import ../rules/grid { Cell, Heading, Spot, tile_steps }

pub type Point = Vec3<F64>
pub type Pixel = Vec2<F64>

pub fn point(x: F64, y: F64, z: F64) -> Point { vec3(x, y, z) }
pub fn upward(height: F64) -> Point { point(0.0, 0.0, height) }
pub fn along(heading: Heading) -> Point { point(F64(heading.dx), F64(heading.dy), 0.0) }
pub fn middle_of(cell: Cell) -> Point { point_at(cell.center()) }
pub fn point_at(spot: Spot) -> Point { point(F64(spot.x), F64(spot.y), 0.0) / F64(tile_steps) }

// How steeply the game's camera looks down, in radians.
const usual_pitch = 0.86

// There's no perspective, so flat drawings can be laid on any plane by the canvas's own transform.
pub data Camera { right: Point, down: Point, origin: Pixel, scale: F64 }

// The camera stands this many degrees from the south toward the east, with `focus` at `center`.
pub fn looking_at(
  focus: Point,
  degrees: F64,
  scale: F64,
  center: Pixel,
  pitch: F64 = usual_pitch,
) -> Camera {
  (sin, cos) = (degrees.to_radians().sin(), degrees.to_radians().cos())
  right = point(cos, -sin, 0.0)
  down = point(sin * pitch.sin(), cos * pitch.sin(), -pitch.cos())
  Camera { right, down, scale, origin: center - vec2(right.dot(focus), down.dot(focus)) * scale }
}

// The closest view that shows all the points. On a tall canvas, it looks along the depot's length.
pub fn fitting(points: [Point], size: Pixel) -> Camera {
  unit = looking_at(upward(0.0), if size.y > size.x { 80.0 } else { 14.0 }, 1.0, vec2(0.0, 0.0))
  unit.fitted_to(points, size)
}

// The same view, moved and scaled so that the points just fit the canvas.
pub fn Camera.fitted_to(self, points: [Point], size: Pixel) -> Camera {
  unit = Camera { ..self, scale: 1.0, origin: vec2(0.0, 0.0) }
  var low = unit.project(points[0]), high = unit.project(points[0])
  for each_point in points {
    low = low.min(unit.project(each_point))
    high = high.max(unit.project(each_point))
  }

  scale = min(size.x / (high.x - low.x), size.y / (high.y - low.y))
  Camera { ..unit, scale, origin: (size - (low + high) * scale) / 2.0 }
}

pub fn Camera.project(self, at: Point) -> Pixel { @origin + @stretch(at) }

// How far a movement in the depot goes on the canvas.
pub fn Camera.stretch(self, movement: Point) -> Pixel {
  vec2(@right.dot(movement), @down.dot(movement)) * @scale
}

// How far a pixel is from where a point is shown.
pub fn Camera.tiles_between(self, pixel: Pixel, at: Point) -> F64 {
  (@project(at) - pixel).length() / @scale
}

// This is greater for things that stand nearer, which have to be drawn later.
pub fn Camera.nearness(self, at: Point) -> F64 { at.x * @down.x + at.y * @down.y }

pub fn Camera.sees(self, normal: Point) -> Bool { @right.cross(@down).dot(normal) > 0.0 }
