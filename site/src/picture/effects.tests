import ../rules/depot { Depot }
import ../rules/helpers { small_shift }

test "a smash gets one notice, and neither a harmless tumble nor the sweeping gets any" {
  var depot = Depot(small_shift("IeDeDSA", [:up, :up], fragile_count: 2), 0)
  var notices = List<(Int, Text)>()
  while depot.journeys[0].ending() is none {
    depot.advance()
    latest = depot.journeys[0].news(depot.tick).last() else continue
    (words, _) = notice_for(depot.journeys[0], latest.event) else continue
    notices.push((depot.tick, words))
  }

  expect notices == [(321, "Crunch!")]
}
