import ./helpers { floor_from }
import ./survey { survey_of }

const fork = """
    >A
  I>1L>v
    v  S
    >eD>B
  """

fn at(column: Int, row: Int) -> Cell { Cell { column, row } }

test "a device sends a box on the way that it came" {
  plan = Plan(fork)
  expect plan.tiles.size == 15
  expect plan.device_at(at(3, 1)) == some(:post(:left)) and plan.exit_at(at(3, 1)) == :east
  expect plan.device_at(at(5, 2)) is some(:scanner) and plan.exit_at(at(5, 2)) == :south
  expect plan.device_at(at(0, 0)) is none
}

test "a diverter starts straight on, and flips to the right, the left and back" {
  var plan = Plan(fork), seen = List<Heading>()
  for _ in 0..4 {
    seen.push(plan.diverters()[0].exit)
    expect plan.flip(1)
  }

  expect seen == [:east, :south, :north, :east]
}

test "flipping a diverter that isn't there changes nothing" {
  var plan = Plan(fork)
  expect not plan.flip(2)
  expect plan == Plan(fork)
}

test "a merge has two entries" {
  expect survey_of(floor_from(fork)).entries(at(5, 3)) == [:east, :south]
}

test "a plan has its tiles branch by branch, and a survey has the nearest first" {
  sketch = "I1>A\n >>B"
  expect Plan(sketch).tiles.keys()[2..] == [at(1, 1), at(2, 1), at(3, 1), at(2, 0), at(3, 0)]
  expect survey_of(floor_from(sketch)).tiles.keys()[2..]
    == [at(2, 0), at(1, 1), at(3, 0), at(2, 1), at(3, 1)]
}

test "a flip leaves the other diverters alone" {
  var plan = Plan("I1>2>A\n v v\n B C")
  expect plan.flip(2)
  expect plan.diverters().map(it => it.exit) == [:east, :south]
}
