import ./depot { Depot }
import ./helpers { run_for, small_shift }

test "being unreadable and then turned away is more absurd than being delivered" {
  var depot = Depot(small_shift("ILeDSA", [:north, :up]), 0)
  run_for(edit depot, 10)
  expect depot.journeys.map(absurdity) == [5 + 5 + 10, 5 + 5 + 10 + 15 + 30]
  expect most_absurd(depot.journeys) == 1
}

test "a smash counts though the shift ends before it's swept up" {
  sketch = "I{">".repeat(140)}eDeDSA"
  var depot = Depot(small_shift(sketch, [:up, :up], fragile_count: 1), 2)
  run_for(edit depot, 100)
  expect depot.ended_at is not none and depot.journeys[0].fate() == :unscanned
  expect depot.journeys[1].fate() == :smashed and depot.journeys[1].ending() is none
  expect most_absurd(depot.journeys) == 1
}
