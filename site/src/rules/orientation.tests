const upright = Orientation { label: :up, print_top: :north }

expect upright.rolled(:east) == Orientation { label: :east, print_top: :north }
expect upright.rolled(:north) == Orientation { label: :north, print_top: :down }
expect upright.turned(:left) == Orientation { label: :up, print_top: :west }

test "four rolls, or a turn each way, bring a box back to how it was" {
  start = orientations[each(0..24)]
  for way in Heading.all {
    expect start.rolled(way).rolled(way).rolled(way).rolled(way) == start
  }

  expect start.turned(:left).turned(:right) == start
}

test "one drop and one post are enough to reach all twenty-four orientations" {
  var reached = Set.of([upright])
  for _ in 0..6 {
    for orientation in copy reached {
      reached.add(orientation.rolled(:east))
      reached.add(orientation.turned(:left))
    }
  }

  expect reached.size == 24
}
