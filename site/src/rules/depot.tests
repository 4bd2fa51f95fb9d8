import random

import ./shifts { shifts }
import ./grid { Heading, Spot, tile_steps }
import ./grown { grown }
import ./helpers { run_for, shift_for, small_setup, small_shift }
import ./orientation { Side }

test "a box is rolled, read and loaded, and its journey records each" {
  var depot = Depot(small_shift("I/DSA", [:west, :west]), 0)
  run_for(edit depot, 10)
  first = depot.journeys[0]
  expect first.milestones.map(it => it.event) == [:entered, :tumbled, :scanned(:a), :ended(:loaded)]
  expect first.milestones.map(it => it.tick) == [1, 161, 241, 321]
  expect first.steps == 320 and first.ticks_queuing == 0
  expect depot.ended_at == 441
}

test "a box that the scanner can't read is turned away at the bay" {
  var depot = Depot(small_shift("ILSA", [:north, :up]), 0)
  run_for(edit depot, 10)
  events = depot.journeys[0].milestones.map(it => it.event)
  expect events == [:entered, :turned(:left), :unread, :ended(:unscanned)]
  expect depot.journeys[1].fate() == :loaded
}

test "a queue for a late truck backs up to the intake, and clears when the truck comes" {
  var depot = Depot(small_shift("ISA", [:up, :up, :up, :up, :up], arrives: 20), 0)
  run_for(edit depot, 19)
  expect depot.traffic.riders.map(it => it.at.x) == [160, 88, 16] and depot.boxes_to_come() == 2
  run_for(edit depot, 10)
  expect depot.journeys.all(it => it.fate() == :loaded)
  expect depot.journeys[0].ticks_queuing == 2400 - 161
}

fn entry_ticks(depot: Depot) -> List<Int> {
  depot.journeys.filter_map(it => it.milestones.first()?.tick)
}

test "the next box comes early when the belts are empty, and its own wait starts then" {
  shift = Shift { ..small_shift("ISA", [:down, :up, :up], arrives: 50), seconds_between_boxes: 10 }
  var depot = Depot(shift, 0)
  run_for(edit depot, 20)

  // The first is turned away at tick 161, and the second waits in the bay.
  expect entry_ticks(depot) == [1, 161, 161 + 1200]
}

test "the intake waits while six boxes are on the belts, though there's room for more" {
  var depot = Depot(small_shift("IS>>>>>>>>A", List.filled(7, Side.up), arrives: 20), 0)
  run_for(edit depot, 30)
  expect entry_ticks(depot) == [1, 121, 241, 361, 481, 601, 2400]
}

test "a smashed box blocks the belt for five seconds, and is then swept up" {
  var depot = Depot(small_shift("I/D/DSA", [:up, :up], fragile_count: 2), 0)
  run_for(edit depot, 7)
  expect depot.traffic.riders.map(it => it.at.x) == [320, 248]
  run_for(edit depot, 1)
  expect depot.journeys[0].fate() == :smashed
  expect depot.journeys[0].milestones.last()?.tick == 321 + 600
}

test "the shift ends when the last truck leaves, and then nothing moves or flips" {
  var depot = Depot(small_shift("I>>>v\n ^  1A\n ^<<<", [:up, :up]), 0)
  run_for(edit depot, 100)
  expect depot.ended_at == 12_000
  riders = copy depot.traffic.riders
  run_for(edit depot, 1)
  expect depot.traffic.riders == riders and not depot.flip(1)
}

fn expect_order(depot: Depot) {
  riders = depot.traffic.riders
  expect riders.all(it => depot.plan.tiles.has(it.at.cell()))
  finished = depot.journeys.count(it => it.fate() is not none)
  expect depot.boxes_to_come() + riders.size + finished == depot.shift.labels.size

  // The belts only stand still behind a box that's smashed or is waiting for its truck.
  expect riders.is_empty()
    or riders.any(it => it.still_for == 0 or it.is_parked(depot.plan))
    or depot.journeys.any(it => it.milestones.last()?.tick == depot.tick)

  expect not has_a_lock(riders)
}

// Whether some boxes are all waiting for each other, even if the rest are still moving.
fn has_a_lock(riders: [Rider]) -> Bool {
  blocked = riders.filter(
    rider => riders.any(
      other => other.at != rider.at and not are_apart(rider.at.next(rider.heading), other.at)
    )
  )
  not blocked.is_empty() and (blocked.size == riders.size or has_a_lock(blocked))
}

test "a loop that's too small for six boxes is seen to lock" {
  var depot = Depot(small_shift("I>>v\n ^<<", List.filled(6, Side.up)), 0)
  run_for(edit depot, 30)
  expect has_a_lock(depot.traffic.riders)
}

// For each spot that a box can be at, the spots from which another box would hold it up.
fn waits_in(plan: Plan) -> Map<Spot, List<Spot>> {
  var headings = Map<Spot, List<Heading>>()
  for cell, tile in plan.tiles {
    if tile.device is :bay(_) { continue }
    for exit in tile.exits {
      var at = cell.center()
      for _ in 0..tile_steps {
        headings.get_or_insert(at, []).push(exit)
        at = at.next(exit)
      }
    }
  }

  spots = headings.keys()
  var waits = Map<Spot, List<Spot>>()
  for at, ways in headings {
    waits[at] = ways.flat_map(way => {
      wanted = at.next(way)
      spots.filter(other => not are_apart(wanted, other) and are_apart(at, other))
    })
  }

  waits
}

// Whether this many boxes, or fewer, could be placed in a ring with each waiting for the next.
fn can_lock(plan: Plan, boxes: Int) -> Bool {
  waits = waits_in(plan)
  for start, _ in waits {
    var reached = Set.of([start])
    for _ in 0..boxes {
      var further = Set<Spot>()
      for at in reached {
        for other in waits.get(at) else panic("it's on a belt") { further.add(other) }
      }

      if further.has(start) { return true }
      reached = further
    }
  }

  false
}

// A small loop can lock, and so can belts that meet head on.
expect can_lock(Plan("I>>v\n ^<<"), most_on_belts)
expect can_lock(Plan("I1>v\n v >A\n >>^"), 2)

test "wherever the boxes are, and whichever way they went, they can't all be waiting for each other" {
  set_time_limit(5m)
  expect not can_lock(Plan(shifts[each(0..6)].sketch), most_on_belts)
}

test "however diverters are flipped, no box is lost or derailed and the belts never lock" {
  set_time_limit(5m)
  shift = shifts[each(0..6)]
  for seed in 0..6 {
    var depot = Depot(shift, seed), rng = random.new(seed)
    while depot.ended_at is none {
      if rng.below(20 + 200 * seed) == 0 { _ = depot.flip(rng.between(1, 6)) }
      depot.advance()
      expect_order(depot)
    }

    for journey in depot.journeys { expect_full_record(journey, depot.tick) }
  }
}

// Every tumble and the one scan are noted, and each tick until a smash is a step or a wait.
fn expect_full_record(journey: Journey, last_tick: Int) {
  entry = journey.milestones.first() else return
  tumbles = journey.milestones.filter(it => it.event is :tumbled)
  expect tumbles.size == journey.parcel.tumbles
  expect journey.milestones.count(it => it.event is :scanned(_))
    == (if journey.parcel.is_scanned { 1 } else { 0 })

  stop = if journey.parcel.is_smashed() {
    tumbles.last()
  } else {
    journey.milestones.first_where(it => it.event is :ended(_))
  }

  expect journey.steps + journey.ticks_queuing == (stop?.tick else last_tick) - entry.tick
}

test "a little loop keeps turning when it's given every box" {
  var depot = Depot(shifts[4], 0)
  expect depot.flip(each(1, 2))
  while depot.ended_at is none {
    depot.advance()
    expect_order(depot)
  }

  expect depot.traffic.riders.size == 6
}

test "boxes can't all be waiting for each other in a built depot either" {
  set_time_limit(5m)
  expect not can_lock(Plan(grown(each(0..6)).floor.sketch()), most_on_belts)
}

// A loop of eight tiles is a square, an oblong or an L, and a corner needs the fewest boxes to jam.
test "six boxes can't lock the shortest loop that's allowed, whatever its shape" {
  drawing = each(" v<<\n v ^\nI>S1>A", " v<<<\nI>S>1A", " v<\n v^<\nI>S1>A")
  expect not can_lock(Plan(shift_for(small_setup(drawing)).sketch), most_on_belts)
}

test "however a built depot's diverters are flipped, no box is derailed and the belts never lock" {
  set_time_limit(5m)
  seed = each(0..24)
  var depot = Depot(shift_for(grown(seed)), seed % 12), rng = random.new(seed)
  while depot.ended_at is none {
    if rng.below(20 + 20 * seed) == 0 { _ = depot.flip(rng.between(1, 9)) }
    depot.advance()
    expect_order(depot)
  }

  for journey in depot.journeys { expect_full_record(journey, depot.tick) }
}
