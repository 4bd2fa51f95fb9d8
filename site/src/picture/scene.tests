import ../rules/helpers { run_for, small_shift }
import ./effects { fading_opacity }
import ./pose { box_size }
import ./trucks { placed_load }

// Off the belts, a box is drawn square to the floor.
fn do_overlap(a: Point, b: Point) -> Bool {
  gap = a - b
  max(gap.x.abs(), max(gap.y.abs(), gap.z.abs())) < box_size - 0.001
}

test "a box that's tossed onto a truck doesn't cut through the one beside it" {
  var depot = Depot(small_shift("ISA", [:up, :up]), 0)
  for _ in 0..400 {
    depot.advance()
    if placed_load(depot, :a) is [first, second] { expect not do_overlap(first.0, second.0) }
  }

  expect placed_load(depot, :a).size == 2
}

test "a lost box has faded away before the next in its queue reaches it" {
  var depot = Depot(small_shift("ISA", [:up, :down, :up], arrives: 5), 0)
  run_for(edit depot, 5)
  while depot.rider(3) is some(follower) {
    if fading_opacity(depot.journeys[1], depot.tick) is not none {
      expect not do_overlap(point_at(follower.at), point(2.0, 0.0, 0.0))
    }

    depot.advance()
  }
}
