import vectors { vec2 }

import ../rules/helpers { run_for, shift_for, small_setup, small_shift }
import ../rules/orientation { Side }
import ../rules/parcel { Device }
import ../rules/shifts { shifts }
import ../rules/timetable { ticks_per_second }
import ./building { landmarks }
import ./camera { fitting, middle_of, point }
import ./effects { fading_opacity }
import ./machines
import ./pose { box_size }
import ./trucks { placed_load, tail_gap }

// Off the belts, a box is drawn square to the floor.
fn do_overlap(a: Point, b: Point) -> Bool {
  gap = a - b
  max(gap.x.abs(), max(gap.y.abs(), gap.z.abs())) < box_size - 0.001
}

test "a box that's tossed onto a truck doesn't cut through the one beside it" {
  var depot = Depot(small_shift("ISA", [:up, :up]), 0)
  for _ in 0..400 {
    depot.advance()
    if placed_load(depot, :a) is [first, second] { expect not do_overlap(first.0, second.0) }
  }

  expect placed_load(depot, :a).size == 2
}

test "a lost box has faded away before the next in its queue reaches it" {
  var depot = Depot(small_shift("ISA", [:up, :down, :up], arrives: 5), 0)
  run_for(edit depot, 5)
  while depot.rider(3) is some(follower) {
    if fading_opacity(depot.journeys[1], depot.tick) is not none {
      expect not do_overlap(point_at(follower.at), point(2.0, 0.0, 0.0))
    }

    depot.advance()
  }
}

// The ground under each box that the picture shows, while truck A is in its bay.
fn boxes_drawn(depot: Depot) -> List<Point> {
  tail =
    middle_of(depot.plan.cell_of(:bay(:a)) else panic("it has a bay")) + point(tail_gap, 0.0, 0.0)
  fading = depot.journeys.filter(it => fading_opacity(it, depot.tick) is not none)
  depot.traffic.riders.map(it => point_at(it.at))
    + fading.filter_map(it => it.milestones.last()?.at).map(point_at)
    + placed_load(depot, :a).map(it => tail + it.0)
}

// The truck is late, so the boxes reach it nose to tail. No depot has more than 24.
test "no box is drawn through another, in a bay or on a truck, however full it gets" {
  lost_every = each(2, 3, 17, 25)
  labels = List.filled_by(24, i => if (i + 1) % lost_every == 0 { Side.down } else { Side.up })
  var depot = Depot(small_shift("IS>>>A", labels, arrives: 8), 0)
  for _ in 0..40 * ticks_per_second {
    depot.advance()
    drawn = boxes_drawn(depot)
    for index, place in drawn {
      expect not drawn[..index].any(other => do_overlap(place, other))
    }
  }

  expect placed_load(depot, :a).size == labels.count(it => it == :up)
}

test "a ramp that faces away is drawn under a box that's on it, and over one that has landed" {
  drawing = each("IS>>v\n vDw<\n >>>>A", "  >A\n  D\n  n\nIS^")
  var depot = Depot(shift_for(small_setup(drawing)), 0)
  camera = fitting(landmarks(depot.plan), each(vec2(800.0, 400.0), vec2(400.0, 800.0)))
  for (device, is_box_in_front) in [(Device.ramp, true), (Device.drop, false)] {
    center = (depot.plan.cell_of(device) else panic("it has a drop")).center()
    while depot.rider(1)?.at != center { depot.advance() }
    order = figures_in(depot).sorted_by(it => camera.nearness(it.0)).map(it => it.1)
    ramp = order.find_where(it => it is :upright(:ramp(_, _))) else panic("it's a figure")
    expect order[ramp..].any(it => it is :rider(0)) == is_box_in_front
  }
}

test "every device of the six shifts has room for its name" {
  plan = Plan(shifts[each(0..6)].sketch)
  var taken = plan.tiles.keys()
  for cell, tile in plan.tiles {
    if tile.device is not (:drop | :post(_) | :scanner) { continue }
    beside = machines.cell_of_name(cell, tile.exit())
    expect not taken.has(beside)
    taken.push(beside)
  }
}
