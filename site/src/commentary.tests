import random

import ./rules/absurdity { absurdity }
import ./rules/depot { Depot }
import ./rules/helpers { run_for, small_shift }
import ./rules/score { points_for }
import ./rules/shifts { shifts }

test "the summary counts each thing that happened, and the remarks keep up with it" {
  var depot = Depot(small_shift("ISLSLSeDSA", [:east, :east], arrives: 11), 0)
  run_for(edit depot, 3)
  expect remark(depot.journeys[0], false) == "A post again. They exchange a nod."
  run_for(edit depot, 10)
  expect summary(depot.journeys[0])
    == "9 meters · 1 tumble · 2 turns · 3 failed scans · 4 seconds in a queue"
  expect remark(depot.journeys[0], true) == "Loaded. The customer need never know."
}

test "a smash is announced as it happens, and not when it's swept up" {
  var depot = Depot(small_shift("IeDeDSA", [:up, :up], fragile_count: 2), 0)
  run_for(edit depot, 3)
  expect remark(depot.journeys[0], false).starts_with("Smashed.")
  expect outcome(depot.journeys[0]) == "Smashed"
}

fn all_reported_of(journey: Journey) -> (Text, Text, Text, Int, Int) {
  (
    outcome(journey),
    summary(journey),
    remark(journey, true),
    absurdity(journey),
    points_for(journey),
  )
}

// Flips the first two diverters at random, and returns how many wrecks it saw swept up.
fn watch_wrecks(take depot: Depot) -> Int {
  var rng = random.new(3), wrecks = Map<Int, Journey>()
  while depot.ended_at is none {
    if rng.below(200) == 0 { _ = depot.flip(rng.between(1, 2)) }
    depot.advance()
    for index, journey in depot.journeys {
      if not journey.parcel.is_smashed() { continue }
      expect all_reported_of(journey) == all_reported_of(wrecks.get_or_insert(index, journey))
    }
  }

  depot.journeys.count(it => it.ending() == :smashed)
}

// A shift can end at any tick while a wreck lies on the belt.
test "all that the report says of a wreck is settled from the moment that it's smashed" {
  set_time_limit(2m)
  shift = shifts[each(2..6)]
  expect [0, 1, 2].sum(seed => watch_wrecks(Depot(shift, seed))) > 0
}
