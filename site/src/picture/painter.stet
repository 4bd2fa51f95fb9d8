// Draws flat shapes and blocks at places in the depot.
import browser
import math { tau }

import ./camera { Camera, Point, point, upward }

pub data Color { hue: F64, saturation: F64, lightness: F64 }

pub fn hsl(hue: F64, saturation: F64, lightness: F64) -> Color {
  Color { hue, saturation, lightness }
}

pub fn Color.css(self, light: F64 = 1.0) -> Text {
  "hsl({@hue} {@saturation}% {(@lightness * light).round()}%)"
}

// The color of a face that points this way, under lamps that are overhead and to the southwest.
pub fn Color.facing(self, normal: Point) -> Text {
  light = 0.76 + normal.dot(point(-0.1, 0.07, 0.24))
  Color { ..self, saturation: (@saturation * light).round() }.css(light: light)
}

pub const ink = "#1b2033"
pub const paper = "#fffdf6"
pub const yellow = "#ffcb2e"
pub const green = "#35e08c"
pub const red = "#ff4f5e"

pub data Painter { pen: CanvasRenderingContext2D, camera: Camera, pixel_ratio: F64 }

pub fn Painter.clear(self) {
  @pen.reset_transform()
  @pen.clear_rect(0, 0, @pen.canvas.width, @pen.canvas.height)
  @pen.line_cap = :round
  @pen.line_join = :round
}

// Until the next such call, the pen's x axis runs along `across` and its y axis along `down`.
pub fn Painter.on_plane(self, origin: Point, across: Point, down: Point) {
  x = @camera.stretch(across) * @pixel_ratio
  y = @camera.stretch(down) * @pixel_ratio
  at = @camera.project(origin) * @pixel_ratio
  @pen.set_transform(x.x, x.y, y.x, y.y, at.x, at.y)
}

// A level plane, whose x axis runs along `forward`.
pub fn Painter.on_level(self, origin: Point, forward: Point = point(1.0, 0.0, 0.0)) {
  @on_plane(origin, forward, point(-forward.y, forward.x, 0.0))
}

// A plane that faces the viewer, for signs.
pub fn Painter.on_sign(self, origin: Point) { @on_plane(origin, @camera.right, @camera.down) }

pub fn Painter.rectangle(
  self,
  x: F64,
  y: F64,
  width: F64,
  height: F64,
  color: Str,
  radius: F64 = 0.0,
) {
  @pen.fill_style = color
  @pen.begin_path()
  @pen.round_rect(x, y, width, height, radius)
  @pen.fill()
}

pub fn Painter.disc(self, x: F64, y: F64, radius: F64, color: Str) {
  @pen.fill_style = color
  @pen.begin_path()
  @pen.arc(x, y, radius, 0, tau)
  @pen.fill()
}

pub fn Painter.shape(self, corners: [(F64, F64)], color: Str) {
  @pen.fill_style = color
  @pen.begin_path()
  for (x, y) in corners { @pen.line_to(x, y) }
  @pen.close_path()
  @pen.fill()
}

// Outlines the last shape, or strokes a path that the caller has traced.
pub fn Painter.outline(self, color: Str, width: F64) {
  @pen.stroke_style = color
  @pen.line_width = width
  @pen.stroke()
}

// Browsers round tiny font sizes, so this sets the words large and scales them down.
pub fn Painter.write(self, words: Str, x: F64, y: F64, height: F64, color: Str) {
  // Words may run sideways, but once they run toward the left they're upside down.
  if @pen.get_transform().a < 0.0 { panic("a word is upside down") }
  @pen.save()
  @pen.translate(x, y)
  @pen.scale(height / 40.0, height / 40.0)
  @pen.font = "800 40px Helvetica, Arial, sans-serif"
  @pen.text_align = :center
  @pen.fill_style = color
  @pen.fill_text(words, 0, 14)
  @pen.restore()
}

// The camera is always to the southeast, so a block shows these three faces.
pub fn Painter.block(self, corner: Point, size: Point, color: Color) {
  @on_east_face(corner, size)
  @rectangle(0.0, 0.0, size.y, size.z, color.facing(point(1.0, 0.0, 0.0)))
  @open_block(corner, size, color)
}

// A block without its east face.
pub fn Painter.open_block(self, corner: Point, size: Point, color: Color) {
  @on_south_face(corner, size)
  @rectangle(0.0, 0.0, size.x, size.z, color.facing(point(0.0, 1.0, 0.0)))
  @on_level(corner + upward(size.z))
  @rectangle(0.0, 0.0, size.x, size.y, color.css())
}

pub fn Painter.on_south_face(self, corner: Point, size: Point) {
  @on_plane(corner + point(0.0, size.y, size.z), point(1.0, 0.0, 0.0), upward(-1.0))
}

pub fn Painter.on_east_face(self, corner: Point, size: Point) {
  @on_plane(corner + size, point(0.0, -1.0, 0.0), upward(-1.0))
}
