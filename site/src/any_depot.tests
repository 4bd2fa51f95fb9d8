// What has to hold in any depot that passes the check, tried on ones that are grown at random.
import math { tau }
import random
import vectors { vec2 }

import ./picture/building { landmarks }
import ./picture/camera { Camera, Pixel, along, fitting, middle_of }
import ./picture/helpers as picture { gap_between }
import ./picture/signs { Frame, badge_frames, reach_of }
import ./rules/deal { deal, deal_count }
import ./rules/depot { Depot, most_on_belts }
import ./rules/design { Setup }
import ./rules/growing_helpers { grown }
import ./rules/helpers { played_perfectly, shift_for }
import ./rules/order_helpers { can_lock, expect_full_record, expect_order }
import ./rules/parcel { Parcel }
import ./rules/plan { Diverter, Plan }
import ./rules/traffic { Rider }

test "boxes can't all be waiting for each other in a built depot either" {
  set_time_limit(5m)
  expect not can_lock(Plan(grown(each(0..6)).floor.sketch()), most_on_belts)
}

test "however a built depot's diverters are flipped, no box is derailed and the belts never lock" {
  set_time_limit(5m)
  seed = each(0..24)
  var depot = Depot(shift_for(grown(seed)), seed % 12), rng = random.new(seed)
  while depot.ended_at is none {
    if rng.below(20 + 20 * seed) == 0 { _ = depot.flip(rng.between(1, 9)) }
    depot.advance()
    expect_order(depot)
  }

  for journey in depot.journeys { expect_full_record(journey, depot.tick) }
}

// Rides a box down every branch, by the game's own steps.
fn has_a_way(plan: Plan, parcel: Parcel) -> Bool {
  at = (plan.cell_of(:intake) else panic("it passed the check")).center()
  var waiting = Deque<Rider>(), seen = Set<Rider>()
  waiting.push_back(Rider { parcel, at, heading: :east })
  while waiting.pop_front() is some(last) {
    rider = last.at_next_tile(plan)
    if rider.parcel.is_smashed() or rider.parcel.tumbles > 40 or seen.has(rider) { continue }
    seen.add(rider)
    tile = plan.tiles.get(rider.at.cell()) else panic("it's on a belt")
    if tile.device is :bay(truck) {
      if rider.parcel.known_truck() == truck { return true }
    } else {
      for heading in tile.exits { waiting.push_back(Rider { ..rider, heading }) }
    }
  }

  false
}

test "every box of every deal of a built depot has a way to its truck" {
  set_time_limit(5m)
  shift = shift_for(grown(each(0..12)))
  plan = Plan(shift.sketch)
  for seed in 0..deal_count { expect deal(shift, seed).all(it => has_a_way(plan, it)) }
}

test "the autopilot plays a built depot to its end, and gets some boxes scanned" {
  set_time_limit(5m)
  depot = played_perfectly(shift_for(Setup { ..grown(each(0..8)), fragile_count: 0 }), 0)
  expect depot.journeys.any(it => it.parcel.is_scanned)
}

test "in a crowded depot, each badge is in view, and covers no other and no turntable's middle" {
  set_time_limit(5m)
  plan = Plan(grown(each(0..16), tries: 1500).floor.sketch())
  for size in [vec2(384.0, 259.0), vec2(483.0, 270.0), vec2(320.0, 329.0), vec2(375.0, 468.0)] {
    (camera, canvas) = (fitting(landmarks(plan), size), Frame { middle: size / 2.0, size })
    badges = badge_frames(plan, camera, canvas)
    for index, badge in badges {
      expect gap_between(Frame { ..canvas, size: size - badge.size }, badge.middle) < 0.1
      expect badges[..index].all(
        it => gap_between(Frame { ..it, size: it.size * 2.0 }, badge.middle) >= 0.0
      )
      for diverter in plan.diverters() {
        expect gap_between(badge, camera.project(middle_of(diverter.cell))) > 0.15 * camera.scale
      }
    }
  }
}

// How far a pixel is from the middle of a diverter's button, where its edge is at 1.
fn share_of_reach(diverter: Diverter, plan: Plan, camera: Camera, at: Pixel) -> F64 {
  (at - camera.project(middle_of(diverter.cell))).over(reach_of(diverter, plan, camera)).length()
}

test "all of a turntable is under its own diverter's button, and under no other's" {
  set_time_limit(5m)
  plan = Plan(grown(each(0..8), tries: 1500).floor.sketch())
  camera = fitting(landmarks(plan), each(vec2(483.0, 270.0), vec2(375.0, 468.0)))
  for diverter in plan.diverters() {
    for step in 0..16 {
      (x, y) = ((tau * F64(step) / 16.0).cos(), (tau * F64(step) / 16.0).sin())
      at = camera.project(middle_of(diverter.cell) + (along(:east) * x + along(:south) * y) * 0.49)
      expect plan.diverters().filter(it => share_of_reach(it, plan, camera, at) <= 1.0)
        == [diverter]
    }
  }
}
