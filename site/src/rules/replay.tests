import random

import ./helpers { run_for }
import ./shifts { shifts }

test "a replay repeats the journey exactly, whatever was flipped" {
  var played = Depot(shifts[each(0..6)], 7), rng = random.new(1)
  while played.ended_at is none {
    // A paused player can make several flips in one tick, even the first.
    if played.tick % 150 == 0 {
      for _ in 0..3 { _ = played.flip(rng.between(1, 6)) }
    }

    played.advance()
  }

  for number in 1..=6 {
    replay = replay_of(played, number) else panic("the first six always come in")
    var depot = copy replay.opening
    expect depot.journeys[number - 1].steps == 0 and depot.rider(number) is not none
    while depot.tick < replay.last_tick { replay.advance(edit depot) }
    expect depot.journeys[number - 1] == played.journeys[number - 1]
  }
}

test "a box that never came in has no replay" {
  var played = Depot(shifts[5], 0)
  run_for(edit played, 200)
  expect replay_of(played, 16) is none
}
