const fork = """
    >A
  I>1L>v
    v  S
    >/D>B
  """

fn at(column: Int, row: Int) -> Cell { Cell { column, row } }

test "a device sends a box on the way that it came" {
  plan = Plan(fork)
  expect plan.tiles.size == 15
  expect plan.device_at(at(3, 1)) == some(:post(:left)) and plan.exit_at(at(3, 1)) == :east
  expect plan.device_at(at(5, 2)) is some(:scanner) and plan.exit_at(at(5, 2)) == :south
  expect plan.device_at(at(0, 0)) is none
}

test "a diverter starts straight on, and flips to the right, the left and back" {
  var plan = Plan(fork), seen = List<Heading>()
  for _ in 0..4 {
    seen.push(plan.diverters()[0].exit)
    expect plan.flip(1)
  }

  expect seen == [:east, :south, :north, :east]
}

test "flipping a diverter that isn't there changes nothing" {
  var plan = Plan(fork)
  expect not plan.flip(2)
  expect plan == Plan(fork)
}

test "a merge has two entries" { expect Plan(fork).entries(at(5, 3)) == [:east, :south] }

test "a flip leaves the other diverters alone" {
  var plan = Plan("I1>2>A\n v v\n B C")
  expect plan.flip(2)
  expect plan.diverters().map(it => it.exit) == [:east, :south]
}
