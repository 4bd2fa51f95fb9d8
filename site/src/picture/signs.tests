import random

import ../rules/shifts { shifts }
import ./building { landmarks }
import ./camera { fitting }
import ./helpers { gap_between }

// The corners of all that boxes.stet draws for a box, apart from the box.
fn corners_of_hints(camera: Camera, plan: Plan, rider: Rider) -> List<Pixel> {
  (pose, parcel) = (pose_of(rider, plan), rider.parcel)
  var on_sign = List<(F64, F64)>()
  if parcel.is_scanned {
    on_sign.extend([(-0.27, -0.72), (0.27, -0.72), (0.0, -0.99)])
  }

  if parcel.orientation.label == :down {
    on_sign.extend([(-0.48, -0.85), (0.48, -0.85), (-0.48, -0.51), (0.48, -0.51)])
  }

  if parcel.tumbles_to_spare() is not none {
    on_sign.extend([(0.38, 0.72), (0.13, 0.4), (0.63, 0.4), (0.5, 0.28)])
  }

  var corners = on_sign.map(((x, y)) => pose.center + camera.right * x + camera.down * y)
  if shows_arrow(parcel, pose) {
    across = pose.label.cross(upward(1.0)).normalize_or_zero()
    for (x, y) in [(0.51, 0.0), (0.83, 0.21), (0.83, -0.21), (1.11, 0.0)] {
      corners.push(pose.center + pose.label * x + across * y)
    }
  }

  corners.map(it => camera.project(it))
}

// The canvases are those of the two smallest phones, a common one and a laptop.
test "a box's number is in view and close to it, and hides no badge, nor the box or its hints" {
  set_time_limit(3m)
  var depot = Depot(shifts[each(0..6)], 3), rng = random.new(5)
  size = each(vec2(384.0, 259.0), vec2(320.0, 329.0), vec2(375.0, 468.0), vec2(1280.0, 672.0))
  (camera, canvas) = (fitting(landmarks(depot.plan), size), Frame { middle: size / 2.0, size })
  badges = badge_frames(depot.plan, camera, canvas)
  while depot.ended_at is none {
    for _ in 0..53 { depot.advance() }
    if rng.below(2) == 0 { _ = depot.flip(rng.between(1, 6)) }
    for rider in depot.traffic.riders {
      number = number_frame(rider, depot, camera, canvas, badges)
      center = camera.project(pose_of(rider, depot.plan).center)
      expect 0.45 < gap_between(number, center) / camera.scale < 1.7
      expect corners_of_hints(camera, depot.plan, rider).all(it => gap_between(number, it) > 0.0)
      expect badges.all(
        badge => gap_between(Frame { ..badge, size: badge.size + number.size }, number.middle)
          >= 0.0
      )
      expect gap_between(Frame { ..canvas, size: size - number.size }, number.middle) < 0.1
    }
  }
}
