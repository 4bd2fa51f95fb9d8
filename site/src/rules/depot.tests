import ./helpers { run_for, small_shift }

test "a box is rolled, read and loaded, and its journey records each" {
  var depot = Depot(small_shift("I/DSA", [:west, :west]), 0)
  run_for(edit depot, 10)
  first = depot.journeys[0]
  expect first.milestones.map(it => it.event) == [:entered, :tumbled, :scanned(:a), :ended(:loaded)]
  expect first.milestones.map(it => it.tick) == [1, 161, 241, 321]
  expect first.steps == 320 and first.ticks_queuing == 0
  expect depot.ended_at == 441
}

test "a box that the scanner can't read is turned away at the bay" {
  var depot = Depot(small_shift("ILSA", [:north, :up]), 0)
  run_for(edit depot, 10)
  events = depot.journeys[0].milestones.map(it => it.event)
  expect events == [:entered, :turned(:left), :unread, :ended(:unscanned)]
  expect depot.journeys[1].fate() == :loaded
}

test "a queue for a late truck backs up to the intake, and clears when the truck comes" {
  var depot = Depot(small_shift("ISA", [:up, :up, :up, :up, :up], arrives: 20), 0)
  run_for(edit depot, 19)
  expect depot.traffic.riders.map(it => it.at.x) == [160, 88, 16] and depot.boxes_to_come() == 2
  run_for(edit depot, 10)
  expect depot.journeys.all(it => it.fate() == :loaded)
  expect depot.journeys[0].ticks_queuing == 2400 - 161
}

test "a smashed box blocks the belt for five seconds, and is then swept up" {
  var depot = Depot(small_shift("I/D/DSA", [:up, :up], fragile_count: 2), 0)
  run_for(edit depot, 7)
  expect depot.traffic.riders.map(it => it.at.x) == [320, 248]
  run_for(edit depot, 1)
  expect depot.journeys[0].fate() == :smashed
  expect depot.journeys[0].milestones.last()?.tick == 321 + 600
}

test "the shift ends when the last truck leaves, and then nothing moves or flips" {
  var depot = Depot(small_shift("I>>>v\n ^  1A\n ^<<<", [:up, :up]), 0)
  run_for(edit depot, 100)
  expect depot.ended_at == 12_000
  riders = copy depot.traffic.riders
  run_for(edit depot, 1)
  expect depot.traffic.riders == riders and not depot.flip(1)
}
