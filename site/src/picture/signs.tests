import random

import ../rules/grown { grown }
import ../rules/shifts { shifts }
import ./building { landmarks }
import ./camera { fitting }

// The corners of all that boxes.stet draws for a box, apart from the box.
fn corners_of_hints(camera: Camera, plan: Plan, rider: Rider) -> List<Pixel> {
  (pose, parcel) = (pose_of(rider, plan), rider.parcel)
  var on_sign = List<(F64, F64)>()
  if parcel.is_scanned {
    on_sign.extend([(-0.27, -0.72), (0.27, -0.72), (0.0, -0.99)])
  }

  if parcel.orientation.label == :down {
    on_sign.extend([(-0.48, -0.85), (0.48, -0.85), (-0.48, -0.51), (0.48, -0.51)])
  }

  if parcel.tumbles_to_spare() is not none {
    on_sign.extend([(0.38, 0.72), (0.13, 0.4), (0.63, 0.4), (0.5, 0.28)])
  }

  var corners = on_sign.map(((x, y)) => pose.center + camera.right * x + camera.down * y)
  if shows_arrow(parcel, pose) {
    across = pose.label.cross(upward(1.0)).normalize_or_zero()
    for (x, y) in [(0.51, 0.0), (0.83, 0.21), (0.83, -0.21), (1.11, 0.0)] {
      corners.push(pose.center + pose.label * x + across * y)
    }
  }

  corners.map(it => camera.project(it))
}

// How far a pixel is outside a frame.
fn gap_between(frame: Frame, at: Pixel) -> F64 {
  max(
    (at.x - frame.middle.x).abs() - frame.size.x / 2.0,
    (at.y - frame.middle.y).abs() - frame.size.y / 2.0,
  )
}

// The canvases are those of the two smallest phones, a common one and a laptop.
test "a box's number is in view and close to it, and hides no key, nor the box or its hints" {
  set_time_limit(3m)
  var depot = Depot(shifts[each(0..6)], 3), rng = random.new(5)
  size = each(vec2(384.0, 259.0), vec2(320.0, 329.0), vec2(375.0, 468.0), vec2(1280.0, 672.0))
  (camera, canvas) = (fitting(landmarks(depot.plan), size), Frame { middle: size / 2.0, size })
  keys = key_frames(depot.plan, camera, canvas)
  while depot.ended_at is none {
    for _ in 0..53 { depot.advance() }
    if rng.below(2) == 0 { _ = depot.flip(rng.between(1, 6)) }
    for rider in depot.traffic.riders {
      number = number_frame(rider, depot, camera, canvas, keys)
      center = camera.project(pose_of(rider, depot.plan).center)
      expect 0.45 < gap_between(number, center) / camera.scale < 1.7
      expect corners_of_hints(camera, depot.plan, rider).all(it => gap_between(number, it) > 0.0)
      expect keys.all(
        key => gap_between(Frame { ..key, size: key.size + number.size }, number.middle) >= 0.0
      )
      expect gap_between(Frame { ..canvas, size: size - number.size }, number.middle) < 0.1
    }
  }
}

test "in a crowded depot, each key is in view, and covers no other key and no turntable's middle" {
  set_time_limit(5m)
  plan = Plan(grown(each(0..16), tries: 1500).floor.sketch())
  for size in [vec2(384.0, 259.0), vec2(483.0, 270.0), vec2(320.0, 329.0), vec2(375.0, 468.0)] {
    (camera, canvas) = (fitting(landmarks(plan), size), Frame { middle: size / 2.0, size })
    keys = key_frames(plan, camera, canvas)
    for index, key in keys {
      expect gap_between(Frame { ..canvas, size: size - key.size }, key.middle) < 0.1
      expect keys[..index].all(
        it => gap_between(Frame { ..it, size: it.size * 2.0 }, key.middle) >= 0.0
      )
      for diverter in plan.diverters() {
        expect gap_between(key, camera.project(middle_of(diverter.cell))) > 0.15 * camera.scale
      }
    }
  }
}

// How far a pixel is from the middle of a diverter's button, where its edge is at 1.
fn share_of_reach(diverter: Diverter, plan: Plan, camera: Camera, at: Pixel) -> F64 {
  (at - camera.project(middle_of(diverter.cell))).over(reach_of(diverter, plan, camera)).length()
}

test "all of a turntable is under its own diverter's button, and under no other's" {
  plan = Plan(grown(each(0..8), tries: 1500).floor.sketch())
  camera = fitting(landmarks(plan), each(vec2(483.0, 270.0), vec2(375.0, 468.0)))
  for diverter in plan.diverters() {
    for step in 0..16 {
      (x, y) = ((tau * F64(step) / 16.0).cos(), (tau * F64(step) / 16.0).sin())
      at = camera.project(middle_of(diverter.cell) + (along(:east) * x + along(:south) * y) * 0.49)
      expect plan.diverters().filter(it => share_of_reach(it, plan, camera, at) <= 1.0)
        == [diverter]
    }
  }
}
