// Where a box is drawn, and how far it has tipped or swung. The rules change its orientation all at
// once, at a device's center, so the picture makes the same rotation over the half tile before.
import math { pi }

import ../rules/grid { tile_steps }
import ../rules/orientation { Orientation, Side }
import ../rules/plan { Plan }
import ../rules/traffic { Rider, box_steps }
import ./camera { Point, along, middle_of, point, point_at, upward }

pub const box_size = F64(box_steps) / F64(tile_steps)
pub const ramp_height = 0.45

// `label` and `print_top` are unit vectors.
pub data Pose { center: Point, label: Point, print_top: Point }

pub fn resting(orientation: Orientation, ground: Point) -> Pose {
  center = ground + upward(box_size / 2.0)
  Pose { center, label: vector_of(orientation.label), print_top: vector_of(orientation.print_top) }
}

fn vector_of(side: Side) -> Point { point(F64(side.x), F64(side.y), F64(side.z)) }

pub fn pose_of(rider: Rider, plan: Plan) -> Pose {
  pose = resting(rider.parcel.orientation, point_at(rider.at))
  forward = along(rider.heading)

  // A box starts to climb while its center is still two tiles short of the drop.
  var cell = rider.at.cell()
  for _ in 0..3 {
    distance = (middle_of(cell) - point_at(rider.at)).dot(forward)
    if distance > 0.0 {
      match plan.device_at(cell) {
        some(:drop) => return pose.nearing_drop(forward, distance)
        some(:post(hand)) => {
          angle = pi / 2.0 * eased(1.0 - distance / 0.5)
          return pose.rotated(forward, along(rider.heading.turned(hand)), angle)
        }
        some(:ramp) => {}
        else => break
      }
    }

    cell = cell.next(rider.heading)
  }

  pose
}

fn Pose.nearing_drop(self, forward: Point, distance: F64) -> Pose {
  slope = -ramp_height.atan()
  if distance < 0.5 {
    fallen = 1.0 - distance / 0.5
    angle = slope + (pi / 2.0 - slope) * fallen
    return @rotated(upward(1.0), forward, angle)
      .raised((ramp_height + 0.03) * (1.0 - fallen.powi(3)))
  }

  tilt = slope * ((1.5 + box_size / 2.0 - distance) / box_size).clamp(0.0, 1.0)
  height = max(-tilt.sin() * box_size / 2.0, ramp_height * (1.5 - distance) + 0.03)
  @rotated(upward(1.0), forward, tilt).raised(height)
}

fn Pose.raised(self, height: F64) -> Pose { Pose { ..self, center: @center + upward(height) } }

// Rotates the box in the plane of two square unit vectors, from the first toward the second.
fn Pose.rotated(self, from: Point, to: Point, angle: F64) -> Pose {
  Pose {
    ..self,
    label: swung(@label, from, to, angle),
    print_top: swung(@print_top, from, to, angle),
  }
}

fn swung(vector: Point, from: Point, to: Point, angle: F64) -> Point {
  (a, b) = (vector.dot(from), vector.dot(to))
  vector + (from * a + to * b) * (angle.cos() - 1.0) + (to * a - from * b) * angle.sin()
}

// Goes smoothly from 0 to 1 as its argument does, and stays there beyond.
pub fn eased(progress: F64) -> F64 {
  part = progress.clamp(0.0, 1.0)
  part * part * (3.0 - 2.0 * part)
}
