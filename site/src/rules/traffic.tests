import ./grid { Cell }
import ./helpers { parcel_facing }
import ./orientation { Side }

fn rider_at(
  column: Int,
  row: Int,
  heading: Heading,
  label: Side = :up,
  tolerance: Int? = none,
) -> Rider {
  Rider {
    parcel: parcel_facing(label, tolerance: tolerance),
    at: Cell { column, row }.center(),
    heading,
  }
}

fn after_ticks(sketch: Str, riders: [Rider], ticks: Int) -> List<Rider> {
  plan = Plan(sketch)
  var traffic = Traffic()
  for rider in riders { expect traffic.admit(rider) }
  for _ in 0..ticks { traffic.advance(plan) }
  traffic.riders
}

test "a box is turned, rolled and then read as it passes each device" {
  start = [rider_at(0, 0, :east, label: :north)]
  expect after_ticks("ILeDSA", start, 79)[0].parcel.orientation.label == :north
  expect after_ticks("ILeDSA", start, 80)[0].parcel.orientation.label == :west
  expect after_ticks("ILeDSA", start, 240)[0].parcel.orientation.label == :up
  expect not after_ticks("ILeDSA", start, 319)[0].parcel.is_scanned
  expect after_ticks("ILeDSA", start, 320)[0].parcel.is_scanned
}

test "boxes queue behind one that waits in a bay" {
  start = [rider_at(3, 0, :east), rider_at(1, 0, :east), rider_at(0, 0, :east)]
  expect after_ticks("I>>>>A", start, 600).map(rider => rider.at.x) == [400, 328, 256]
}

test "a smashed box backs up the belt, and isn't tumbled again while it lies there" {
  riders = after_ticks("I>eD>A", [rider_at(2, 0, :east, tolerance: 0), rider_at(0, 0, :east)], 600)
  expect riders.map(rider => (rider.at.x, rider.parcel.tumbles)) == [(240, 1), (168, 0)]
}

test "of two boxes that reach a merge together, the older goes first and the other follows" {
  sketch = "I1>>>>>A\n v ^\n >>^"
  riders = after_ticks(sketch, [rider_at(3, 1, :north), rider_at(2, 0, :east)], 900)
  expect riders.map(rider => (rider.at.x, rider.at.y)) == [(560, 0), (488, 0)]
}

test "a box isn't admitted on top of another" {
  var traffic = Traffic()
  expect traffic.admit(rider_at(0, 0, :east))
  expect not traffic.admit(rider_at(0, 0, :east))
}

test "a box goes on the same way after two minutes in a queue" {
  plan = Plan("I>>>>A")
  var traffic = Traffic()
  expect traffic.admit(rider_at(5, 0, :east)) and traffic.admit(rider_at(4, 0, :east))
  for _ in 0..14_400 {
    traffic.advance(plan)
    expect traffic.riders.all(rider => rider.heading == :east)
  }

  traffic.remove(0)
  traffic.advance(plan)
  expect traffic.riders.map(rider => rider.at.x) == [329]
}

test "a flip diverts a box that's a step short of the diverter's center, but not one that's on it" {
  (steps_before_flip, end) = each((79, Spot { x: 80, y: 20 }), (80, Spot { x: 100, y: 0 }))
  var plan = Plan("I1>A\n >>B"), traffic = Traffic()
  expect traffic.admit(rider_at(0, 0, :east, label: :north))
  for step in 0..100 {
    if step == steps_before_flip { expect plan.flip(1) }
    traffic.advance(plan)
  }

  expect traffic.riders[0].at == end and traffic.riders[0].parcel == parcel_facing(:north)
}

test "a box can step into the room that an older one has just left, but not a younger one" {
  leader = Rider { ..rider_at(0, 0, :east), at: Spot { x: 72, y: 0 } }
  follower = rider_at(0, 0, :east)
  expect after_ticks("I>>A", [leader, follower], 1).map(rider => rider.at.x) == [73, 1]
  expect after_ticks("I>>A", [follower, leader], 1).map(rider => rider.at.x) == [0, 73]
}
