// Draws a box, and the hints that say where its label is and where it has to go.
import browser

import ../rules/parcel { Parcel, Truck }
import ./camera { Point, point, upward }
import ./painter { Color, Painter, hsl, ink, paper }
import ./pose { Pose, box_size, eased }

pub table color_of(truck: Truck) -> Color {
  :a => hsl(203.0, 92.0, 62.0)
  :b => hsl(92.0, 62.0, 56.0)
  :c => hsl(266.0, 88.0, 76.0)
}

fn wrapping_of(parcel: Parcel) -> Color {
  if parcel.tolerance is none { hsl(30.0, 72.0, 62.0) } else { hsl(342.0, 92.0, 74.0) }
}

// The outward direction of each face. The label's comes first.
fn faces_of(pose: Pose) -> List<Point> {
  side = pose.label.cross(pose.print_top)
  [pose.label, -pose.label, pose.print_top, -pose.print_top, side, -side]
}

// Lays a square of side 1, centered on 0, over one of the box's faces.
fn on_face(painter: Painter, pose: Pose, normal: Point) {
  top = if normal.dot(pose.print_top).abs() > 0.5 { pose.label } else { pose.print_top }
  painter.on_plane(
    pose.center + normal * (box_size / 2.0),
    normal.cross(top) * box_size,
    top * -box_size,
  )
}

pub fn draw_box(painter: Painter, parcel: Parcel, pose: Pose) {
  wrapping = wrapping_of(parcel)
  for index, normal in faces_of(pose) {
    if not painter.camera.sees(normal) { continue }
    on_face(painter, pose, normal)
    painter.rectangle(-0.5, -0.5, 1.0, 1.0, wrapping.facing(normal))
    painter.outline(wrapping.css(light: 0.35), 0.03)

    // A band of tape runs around the first four faces.
    if index < 4 { painter.rectangle(-0.1, -0.5, 0.2, 1.0, "#5a2d0033") }
    if index == 0 { draw_label(painter, parcel) }
  }
}

const barcode = [(-0.28, 0.08), (-0.15, 0.04), (-0.06, 0.11), (0.1, 0.04), (0.19, 0.09)]

fn draw_label(painter: Painter, parcel: Parcel) {
  painter.rectangle(-0.38, -0.38, 0.76, 0.76, paper, radius: 0.05)
  painter.rectangle(
    -0.28,
    -0.29,
    0.56,
    0.15,
    parcel.known_truck().map(it => color_of(it).css()) else "#b9bfd0",
  )
  for (x, width) in barcode { painter.rectangle(x, -0.06, width, 0.35, ink) }
}

const label_arrow = [
  (0.0, -0.07), (0.32, -0.07), (0.32, -0.21), (0.6, 0.0), (0.32, 0.21), (0.32, 0.07), (0.0, 0.07),
]

// Half of a box's faces are hidden, so until it's scanned an arrow sticks out of its label.
pub fn shows_arrow(parcel: Parcel, pose: Pose) -> Bool {
  not parcel.is_scanned and pose.label.z.abs() < 0.7
}

pub fn draw_box_with_arrow(painter: Painter, parcel: Parcel, pose: Pose) {
  has_arrow = shows_arrow(parcel, pose)
  is_in_front = painter.camera.sees(pose.label)
  if has_arrow and not is_in_front { draw_arrow(painter, pose) }
  draw_box(painter, parcel, pose)
  if has_arrow and is_in_front { draw_arrow(painter, pose) }
}

fn draw_arrow(painter: Painter, pose: Pose) {
  root = pose.center + pose.label * (box_size / 2.0 + 0.2)
  painter.on_plane(root, pose.label, pose.label.cross(upward(1.0)).normalize_or_zero())
  painter.shape(label_arrow, paper)
  painter.outline(ink, 0.035)
}

pub fn draw_shadow(painter: Painter, ground: Point) {
  painter.on_level(ground)
  painter.rectangle(-0.36, -0.36, 0.78, 0.75, "#0005", radius: 0.14)
}

// A smashed box slumps, and its contents scatter over the next few moments.
pub fn draw_wreck(painter: Painter, parcel: Parcel, ground: Point, seconds: F64) {
  burst = eased(seconds * 5.0)
  for shard in 0..11 {
    angle = F64(shard + parcel.number) * 2.4
    outward = point(angle.cos(), angle.sin(), 0.0)
    painter.on_level(ground + outward * (burst * (0.48 + F64(shard % 3) * 0.13)), forward: outward)
    painter.shape(
      [(-0.08, -0.07), (0.12, 0.0), (-0.04, 0.09)],
      if shard % 2 == 0 { paper } else { "#5bb8f0" },
    )
  }

  size = point(0.7, 0.7, box_size * (1.0 - 0.7 * burst))
  painter.block(ground - point(0.35, 0.35, 0.0), size, wrapping_of(parcel))
  painter.shape(
    [
      (0.05, 0.1), (0.35, 0.25), (0.62, 0.05), (0.48, 0.36), (0.66, 0.64), (0.32, 0.48),
      (0.08, 0.62), (0.22, 0.36),
    ],
    ink,
  )
}

// Small signs that float over a box: its truck, the tumbles that it can take, and a hidden label.
pub fn draw_tags(painter: Painter, parcel: Parcel, pose: Pose) {
  painter.on_sign(pose.center)
  if parcel.known_truck() is some(truck) {
    painter.disc(0.0, -0.72, 0.27, color_of(truck).css())
    painter.outline(ink, 0.045)
    painter.write(truck.letter, 0.0, -0.72, 0.36, ink)
  } else if parcel.orientation.label == :down {
    painter.rectangle(-0.48, -0.85, 0.96, 0.34, paper, radius: 0.17)
    painter.outline(ink, 0.035)
    painter.write("under", 0.0, -0.69, 0.25, ink)
  }

  if parcel.tumbles_to_spare() is some(spare) {
    draw_heart(painter, 0.38, 0.5, if spare > 0 { "#d81b4a" } else { ink })
    painter.write("{spare}", 0.38, 0.48, 0.25, paper)
  }
}

fn draw_heart(painter: Painter, x: F64, y: F64, color: Str) {
  painter.pen.begin_path()
  painter.pen.move_to(x, y + 0.22)
  painter.pen.bezier_curve_to(x - 0.44, y - 0.06, x - 0.16, y - 0.34, x, y - 0.16)
  painter.pen.bezier_curve_to(x + 0.16, y - 0.34, x + 0.44, y - 0.06, x, y + 0.22)
  painter.pen.fill_style = color
  painter.pen.fill()
  painter.outline(paper, 0.03)
}
