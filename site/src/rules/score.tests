import ./helpers { run_for, small_shift }

expect [0, 3, 4, 5, 6, 7, 8].map(loaded => stars_for(loaded, 8)) == [0, 0, 1, 1, 2, 2, 3]

test "a perfect shift earns five points for each second that's left" {
  var depot = Depot(small_shift("ISA", [:up, :up], fragile_count: 1), 0)
  run_for(edit depot, 10)

  // The second box is loaded 2.3 seconds in, when the truck's clock shows 98.
  expect score_of(depot)
    == Score { total: 2, loaded: 2, lost: 0, bonus: 490, points: 740, stars: 3 }
}

test "a lost box earns nothing, and forfeits the bonus" {
  var depot = Depot(small_shift("ISA", [:up, :down]), 0)
  run_for(edit depot, 10)
  expect score_of(depot) == Score { total: 2, loaded: 1, lost: 1, bonus: 0, points: 100, stars: 1 }
}

test "a box counts as lost as soon as it's smashed" {
  var depot = Depot(small_shift("IeDeDSA", [:up, :up], fragile_count: 2), 0)
  run_for(edit depot, 3)
  expect score_of(depot).lost == 1
}
