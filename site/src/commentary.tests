import ./rules/depot { Depot }
import ./rules/helpers { run_for, small_shift }

test "the summary counts each thing that happened, and the remarks keep up with it" {
  var depot = Depot(small_shift("ISLSLS/DSA", [:east, :east], arrives: 11), 0)
  run_for(edit depot, 3)
  expect remark(depot.journeys[0], false) == "A post again. They exchange a nod."
  run_for(edit depot, 10)
  expect summary(depot.journeys[0])
    == "9 meters · 1 tumble · 2 turns · 3 failed scans · 4 seconds in a queue"
  expect remark(depot.journeys[0], true) == "Loaded. The customer need never know."
}

test "a smash is announced as it happens, and not when it's swept up" {
  var depot = Depot(small_shift("I/D/DSA", [:up, :up], fragile_count: 2), 0)
  run_for(edit depot, 3)
  expect remark(depot.journeys[0], false).starts_with("Smashed.")
  expect outcome(depot.journeys[0]) == "Smashed"
}
