import random

import ./deal { deal_count }
import ./helpers {
  largest_setup, late_truck_setup, roundabout_setup, run_for, shift_for, small_setup,
  smashing_setup, wrong_bay_setup,
}
import ./journey { Journey }
import ./score { score_of }
import ./shifts { shifts }

fn counts(depot: Depot) -> List<Int> {
  depot.shift.visits.map(visit => boxes_waiting(depot, visit.truck))
}

fn run_to(edit depot: Depot, tick: Int) {
  while depot.tick < tick { depot.advance() }
}

test "a box counts in a queue and in a late truck's bay, until it's loaded" {
  var depot = Depot(shift_for(late_truck_setup()), each(0..deal_count))
  for (tick, count) in [(240, 1), (1200, 2), (3599, 2), (3600, 1), (3636, 1), (3720, 0)] {
    run_to(edit depot, tick)
    expect counts(depot) == [count]
  }

  expect score_of(depot).points == 550
}

test "a smashed box stops counting at once, though it's still on the belt" {
  var depot = Depot(shift_for(smashing_setup()), each(0..deal_count))
  expect depot.flip(1)
  run_for(edit depot, 3)
  while not depot.traffic.riders[0].parcel.is_smashed() {
    expect counts(depot) == [1]
    depot.advance()
  }

  expect counts(depot) == [0]
  run_to(edit depot, 840)
  expect counts(depot) == [0] and depot.traffic.riders.map(it => it.parcel.is_smashed()) == [true]
}

test "a box counts for its own truck on its way to another's bay, until it's lost there" {
  var depot = Depot(shift_for(wrong_bay_setup()), each(0..deal_count))
  expect depot.flip(1)
  run_for(edit depot, 3)
  expect counts(depot) == [1, 0] and depot.flip(1)
  while depot.journeys[0].fate() is none {
    expect counts(depot) == [1, 0]
    depot.advance()
  }

  expect counts(depot) == [0, 0] and depot.journeys[0].fate() == :wrong_truck
}

test "four boxes that go round and round each count once, in every deal" {
  var depot = Depot(shift_for(roundabout_setup()), each(0..deal_count))
  expect depot.flip(1)
  run_for(edit depot, 30)
  letters = depot.traffic.riders.map(it => it.parcel.known_truck()?.letter else "").join("")
  at_first = counts(depot)
  expect at_first == [letters.bytes.count(it => it == 'A'), letters.bytes.count(it => it == 'B')]
  expect at_first.sum() == 4
  run_for(edit depot, 60)
  expect counts(depot)[1] == at_first[1]
}

test "the counts don't give away an unscanned box's truck" {
  var depot = Depot(shift_for(small_setup("I>S1>A\n   v\n   >>B")), each(0..deal_count))
  run_to(edit depot, 160)
  expect depot.traffic.riders.size == 1 and counts(depot) == [0, 0]
  depot.advance()
  expect counts(depot).sum() == 1
}

// Goes by the box's record, and not by what's on the belts.
fn is_awaited(journey: Journey, truck: Truck) -> Bool {
  events = journey.milestones.map(it => it.event)
  tumbles = events.count(it => it is :tumbled)
  events.any(it => it is :scanned(read) and read == truck)
    and not events.any(it => it is :ended(_))
    and tumbles <= (journey.parcel.tolerance else tumbles)
}

test "under random flips, the counts agree with the boxes' records at every tick" {
  set_time_limit(5m)
  shift = shifts.get(each(0..=6)) else shift_for(largest_setup())
  var depot = Depot(shift, 0), rng = random.new(3), most = 0
  while depot.ended_at is none {
    if rng.below(100) == 0 { _ = depot.flip(rng.between(1, 9)) }
    depot.advance()
    expect counts(depot)
      == shift.visits.map(visit => depot.journeys.count(it => is_awaited(it, visit.truck)))
    most = max(most, counts(depot).sum())
  }

  expect most > 0
}
