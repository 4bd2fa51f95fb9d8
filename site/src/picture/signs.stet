// Finds room for the signs that the page lays over the canvas. They have to stay large enough to
// read on a phone, where each is bigger than a box, so no one place suits every screen.
import math { tau }
import vectors { vec2 }

import ../rules/depot { Depot }
import ../rules/plan { Diverter, Plan }
import ../rules/traffic { Rider }
import ./boxes { shows_arrow }
import ./camera { Camera, Pixel, Point, along, middle_of, upward }
import ./machines { place_of_name }
import ./pose { box_size, pose_of }

// A rectangle on the canvas.
pub data Frame { middle: Pixel, size: Pixel }

pub fn Frame.corner(self) -> Pixel { @middle - @size / 2.0 }

// The part of another frame that this one covers, from 0 to 1.
fn Frame.covers(self, other: Frame) -> F64 {
  both = (@corner() + @size).min(other.corner() + other.size) - @corner().max(other.corner())
  max(0.0, both.x) * max(0.0, both.y) / (other.size.x * other.size.y)
}

fn Frame.covers_most(self, others: [Frame]) -> F64 { others.map(it => @covers(it)).max() else 0.0 }

fn Frame.is_clear(self, others: [Frame], canvas: Frame) -> Bool {
  @covers_most(others) == 0.0 and canvas.covers(self) >= 0.999
}

fn Frame.gap_to(self, at: Pixel) -> F64 { (at - at.max(@corner()).min(@corner() + @size)).length() }

pub fn font_size(camera: Camera) -> F64 { max(11.0, camera.scale * 0.27) }

// A frame that's measured in tiles, from where the camera shows a point.
fn frame_at(camera: Camera, at: Point, width: F64, height: F64, down: F64 = 0.0) -> Frame {
  middle = camera.project(at) + vec2(0.0, down * camera.scale)
  Frame { middle, size: vec2(width, height) * camera.scale }
}

fn box_frame(camera: Camera, center: Point) -> Frame { frame_at(camera, center, 0.76, 0.96) }

// Where a box's truck letter or its "under" goes.
fn tag_frame(camera: Camera, center: Point) -> Frame {
  frame_at(camera, center, 1.0, 0.6, down: -0.72)
}

// The places for a sign all around a point, which leave each of these gaps, in tiles.
fn places_around(camera: Camera, at: Point, size: Pixel, gaps: [F64]) -> List<Frame> {
  gaps.flat_map(gap => List.filled_by(24, step => {
    (x, y) = ((tau * F64(step) / 24.0).cos(), (tau * F64(step) / 24.0).sin())
    reach = size / 2.0 + vec2(gap, gap) * camera.scale
    Frame { middle: camera.project(at) + reach * vec2(x, y) / max(x.abs(), y.abs()), size }
  }))
}

// How far a diverter's button reaches across and down. It's a generous circle, unless another
// diverter is within two tiles. Then it covers just the floor that's up to halfway there.
pub fn reach_of(diverter: Diverter, plan: Plan, camera: Camera) -> Pixel {
  others = plan.diverters().filter(it => it.number != diverter.number)
  nearest = others.map(it => (middle_of(it.cell) - middle_of(diverter.cell)).length()).min()
  if nearest is some(tiles) and tiles < 2.0 {
    return vec2(1.0, vec2(camera.down.x, camera.down.y).length()) * camera.scale * tiles / 2.0
  }

  vec2(0.75, 0.75) * camera.scale
}

const badge_size = vec2(2.2, 1.4)
const badge_gaps = [0.3, 0.45, 0.6, 0.75, 0.9, 1.05]

// These are tried only if diverters are so close together that no nearer place is clear.
const crowded_badge_gaps = [1.2, 1.5, 1.8, 2.1, 2.4]

// A badge has a diverter's number and arrow. It goes close to its diverter, where it hides the
// least of the boxes that go by.
pub fn badge_frames(plan: Plan, camera: Camera, canvas: Frame) -> List<Frame> {
  bodies = box_centers(plan).map(it => box_frame(camera, it))
  tags = box_centers(plan).map(it => tag_frame(camera, it))
  names = name_frames(plan, camera)
  turntables = plan.diverters().map(it => middle_of(it.cell))

  // A badge would take the taps that are meant for a turntable under it.
  var taken = turntables.map(it => frame_at(camera, it, 0.4, 0.4))
  var badges = List<Frame>()
  for turntable in turntables {
    size = badge_size * font_size(camera)
    var places =
      places_around(camera, turntable, size, badge_gaps).filter(it => it.is_clear(taken, canvas))
    if places.is_empty() {
      places = places_around(camera, turntable, size, crowded_badge_gaps)
    }

    best = places.min_by(place => {
      distance = camera.tiles_between(place.middle, turntable)
      rivals = turntables.count(it => camera.tiles_between(place.middle, it) < distance * 1.2)
      (if place.is_clear(taken, canvas) { 0.0 } else { 100.0 })
        + 6.0 * place.covers_most(bodies)
        + 2.0 * place.covers_most(names)
        + place.covers_most(tags)
        + F64(rivals)
        + 0.5 * distance
    })

    badge = best else panic("there are places all around")
    badges.push(badge)
    taken.push(badge)
  }

  badges
}

// Where a box can be, at every quarter of a tile.
fn box_centers(plan: Plan) -> List<Point> {
  var centers = List<Point>()
  for cell, tile in plan.tiles {
    start = middle_of(cell) + upward(box_size / 2.0)
    for exit in tile.exits {
      for quarter in 1..=4 { centers.push(start + along(exit) * F64(quarter) / 4.0) }
    }
  }

  centers
}

fn name_frames(plan: Plan, camera: Camera) -> List<Frame> {
  var names = List<Frame>()
  for cell, tile in plan.tiles {
    if tile.device is not (:drop | :post(_) | :scanner) { continue }
    names.push(frame_at(camera, place_of_name(middle_of(cell), tile.exit()), 0.8, 0.7))
  }

  names
}

// A box, and its tag, heart and label arrow, as boxes.stet draws them.
fn rider_frames(camera: Camera, plan: Plan, rider: Rider) -> List<Frame> {
  pose = pose_of(rider, plan)
  var frames: List<Frame> = [box_frame(camera, pose.center), tag_frame(camera, pose.center)]
  if rider.parcel.tolerance is not none {
    frames.push(frame_at(camera, pose.center + camera.right * 0.38, 0.56, 0.56, down: 0.5))
  }

  if shows_arrow(rider.parcel, pose) {
    for reach in [0.65, 0.92] {
      frames.push(frame_at(camera, pose.center + pose.label * reach, 0.5, 0.5))
    }
  }

  frames
}

const number_gaps = [0.5, 0.8, 1.2, 1.6]

// A box's number goes close to it, clear of the badges and of all that the box shows. Where there's
// a choice, it also keeps away from the other boxes, and from the notices that float up from this
// one.
pub fn number_frame(
  rider: Rider,
  depot: Depot,
  camera: Camera,
  canvas: Frame,
  badges: [Frame],
) -> Frame {
  center = pose_of(rider, depot.plan).center
  needed = rider_frames(camera, depot.plan, rider) + badges
  others = depot.traffic.riders.filter(it => it.parcel.number != rider.parcel.number)
  neighbors = others.map(it => pose_of(it, depot.plan).center)
  wanted = others.flat_map(it => rider_frames(camera, depot.plan, it))
    + [frame_at(camera, center, 1.0, 1.0, down: -1.3)]
  size = vec2(if rider.parcel.number < 10 { 3.4 } else { 4.0 }, 1.4) * font_size(camera)
  best = places_around(camera, center, size, number_gaps).min_by(place => {
    is_ruled_out = not place.is_clear(needed, canvas)
    gap = place.gap_to(camera.project(center))
    rivals = neighbors.count(it => place.gap_to(camera.project(it)) < gap * 1.5)
    distance = camera.tiles_between(place.middle, center)
    (is_ruled_out, F64(rivals) + 2.0 * place.covers_most(wanted) + distance)
  })

  best else panic("there are places all around")
}
