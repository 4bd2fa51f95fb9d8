import ./depot { Depot }
import ./helpers { run_for, small_shift }

test "being unreadable and then turned away is more absurd than being delivered" {
  var depot = Depot(small_shift("IL/DSA", [:north, :up]), 0)
  run_for(edit depot, 10)
  expect depot.journeys.map(absurdity) == [5 + 5 + 10, 5 + 5 + 10 + 15 + 30]
  expect most_absurd(depot.journeys) == 1
}
