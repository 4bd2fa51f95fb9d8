import random

import ./helpers { run_for, shift_for, small_setup, small_shift }
import ./order_helpers { can_lock, expect_full_record, expect_order, has_a_lock }
import ./orientation { Side }
import ./shifts { shifts, tumble_dryer }

test "a box is rolled, read and loaded, and its journey records each" {
  var depot = Depot(small_shift("IeDSA", [:west, :west]), 0)
  run_for(edit depot, 10)
  first = depot.journeys[0]
  expect first.milestones.map(it => it.event) == [:entered, :tumbled, :scanned(:a), :ended(:loaded)]
  expect first.milestones.map(it => it.tick) == [1, 161, 241, 321]
  expect first.steps == 320 and first.ticks_queuing == 0
  expect depot.ended_at == 441
}

test "a box that the scanner can't read is turned away at the bay" {
  var depot = Depot(small_shift("ILSA", [:north, :up]), 0)
  run_for(edit depot, 10)
  events = depot.journeys[0].milestones.map(it => it.event)
  expect events == [:entered, :turned(:left), :unread, :ended(:unscanned)]
  expect depot.journeys[1].fate() == :loaded
}

test "a queue for a late truck backs up to the intake, and clears when the truck comes" {
  var depot = Depot(small_shift("ISA", [:up, :up, :up, :up, :up], arrives: 20), 0)
  run_for(edit depot, 19)
  expect depot.traffic.riders.map(it => it.at.x) == [160, 88, 16] and depot.boxes_to_come() == 2
  run_for(edit depot, 10)
  expect depot.journeys.all(it => it.fate() == :loaded)
  expect depot.journeys[0].ticks_queuing == 2400 - 161
}

fn entry_ticks(depot: Depot) -> List<Int> {
  depot.journeys.filter_map(it => it.milestones.first()?.tick)
}

test "the next box comes early when the belts are empty, and its own wait starts then" {
  shift = Shift { ..small_shift("ISA", [:down, :up, :up], arrives: 50), seconds_between_boxes: 10 }
  var depot = Depot(shift, 0)
  run_for(edit depot, 20)

  // The first is turned away at tick 161, and the second waits in the bay.
  expect entry_ticks(depot) == [1, 161, 161 + 1200]
}

test "the intake waits while six boxes are on the belts, though there's room for more" {
  var depot = Depot(small_shift("IS>>>>>>>>A", List.filled(7, Side.up), arrives: 20), 0)
  run_for(edit depot, 30)
  expect entry_ticks(depot) == [1, 121, 241, 361, 481, 601, 2400]
}

test "a smashed box blocks the belt for five seconds, and is then swept up" {
  var depot = Depot(small_shift("IeDeDSA", [:up, :up], fragile_count: 2), 0)
  run_for(edit depot, 7)
  expect depot.traffic.riders.map(it => it.at.x) == [320, 248]
  run_for(edit depot, 1)
  expect depot.journeys[0].ending() == :smashed
  expect depot.journeys[0].milestones.last()?.tick == 321 + 600
}

test "a smash is news once, just after its tumble, and settles the box's fate at once" {
  var depot = Depot(small_shift("IeDeDSA", [:up, :up], fragile_count: 2), 0)
  while depot.journeys[0].fate() is none { depot.advance() }
  expect depot.tick == 321 and depot.journeys[0].fate() == :smashed
  expect depot.journeys[0].news(depot.tick).map(it => it.event) == [:tumbled, :smashed]
  depot.advance()
  expect depot.journeys[0].news(depot.tick).is_empty() and depot.journeys[0].ending() is none
}

test "the shift ends when the last truck leaves, and then nothing moves or flips" {
  var depot = Depot(small_shift("I>>>v\n ^  1A\n ^<<<", [:up, :up]), 0)
  run_for(edit depot, 100)
  expect depot.ended_at == 12_000
  riders = copy depot.traffic.riders
  run_for(edit depot, 1)
  expect depot.traffic.riders == riders and not depot.flip(1)
}

test "a loop that's too small for six boxes is seen to lock" {
  var depot = Depot(small_shift("I>>v\n ^<<", List.filled(6, Side.up)), 0)
  run_for(edit depot, 30)
  expect has_a_lock(depot.traffic.riders)
}

// A small loop can lock, and so can belts that meet head on.
expect can_lock(Plan("I>>v\n ^<<"), most_on_belts)
expect can_lock(Plan("I1>v\n v >A\n >>^"), 2)

test "wherever the boxes are, and whichever way they went, they can't all be waiting for each other" {
  set_time_limit(5m)
  expect not can_lock(Plan(shifts[each(0..6)].sketch), most_on_belts)
}

test "however diverters are flipped, no box is lost or derailed and the belts never lock" {
  set_time_limit(5m)
  shift = shifts[each(0..6)]
  for seed in 0..6 {
    var depot = Depot(shift, seed), rng = random.new(seed)
    while depot.ended_at is none {
      if rng.below(20 + 200 * seed) == 0 { _ = depot.flip(rng.between(1, 6)) }
      depot.advance()
      expect_order(depot)
    }

    for journey in depot.journeys { expect_full_record(journey, depot.tick) }
  }
}

test "a little loop keeps turning when it's given every box" {
  var depot = Depot(tumble_dryer, 0)
  expect depot.flip(each(1, 2))
  while depot.ended_at is none {
    depot.advance()
    expect_order(depot)
  }

  expect depot.traffic.riders.size == 6
}

// A loop of eight tiles is a square, an oblong or an L, and a corner needs the fewest boxes to jam.
test "six boxes can't lock the shortest loop that's allowed, whatever its shape" {
  drawing = each(" v<<\n v ^\nI>S1>A", " v<<<\nI>S>1A", " v<\n v^<\nI>S1>A")
  expect not can_lock(Plan(shift_for(small_setup(drawing)).sketch), most_on_belts)
}
