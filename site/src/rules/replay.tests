import random

import ./helpers { run_for }
import ./shifts { Shift, peak_season, shifts }

fn played_wildly(shift: Shift) -> Depot {
  var played = Depot(shift, 7), rng = random.new(1)
  while played.ended_at is none {
    // A paused player can make several flips in one tick, even the first.
    if played.tick % 150 == 0 {
      for _ in 0..3 { _ = played.flip(rng.between(1, 6)) }
    }

    played.advance()
  }

  played
}

test "a replay repeats the journey exactly, whatever was flipped" {
  played = played_wildly(shifts[each(0..6)])
  for number in 1..=6 {
    replay = replay_of(played, number) else panic("the first six always come in")
    var depot = copy replay.opening
    expect depot.journeys[number - 1].steps == 0 and depot.rider(number) is not none
    while depot.tick < replay.last_tick { replay.advance(edit depot) }
    expect depot.journeys[number - 1] == played.journeys[number - 1]
  }
}

test "going straight to a moment of a replay finds the depot that watching it comes to" {
  set_time_limit(2m)
  number = each(1, 5)
  replay = replay_of(played_wildly(shifts[each(0..6)]), number) else panic("it came in")
  var watched = copy replay.opening
  while watched.tick < replay.last_tick {
    // These include the ticks on both sides of each still, and many at which there were flips.
    elapsed = watched.tick - replay.opening.tick
    if (elapsed + 1) % 600 <= 2 or watched.tick % 450 <= 1 {
      expect replay.depot_at(watched.tick) == watched
    }

    if watched.rider(number) is some(rider) {
      expect replay.trail_until(watched.tick).last() == rider.at
    }

    replay.advance(edit watched)
  }

  for beyond in [0, 1, 600] {
    expect replay.depot_at(replay.last_tick + beyond) == watched
    expect replay.depot_at(replay.opening.tick - beyond) == replay.opening
  }
}

test "a box that never came in has no replay" {
  var played = Depot(peak_season, 0)
  run_for(edit played, 200)
  expect replay_of(played, 16) is none
}
