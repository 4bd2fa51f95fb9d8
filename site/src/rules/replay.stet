// Plays part of a finished shift again, by making the same flips in a fresh copy of its depot.
import ./depot { Depot, Flip }
import ./journey { Journey }
import ./timetable { ticks_per_second }

pub type Replay {
  pub readonly journey: Journey,
  // The depot as it was when the box came in.
  pub readonly opening: Depot,
  pub readonly last_tick: Int,
  flips: List<Flip>,
}

// A replay lingers this long on how the journey ended.
const closing_ticks = 2 * ticks_per_second

// Returns none for a box that never came in.
pub fn replay_of(finished: Depot, number: Int) -> Replay? {
  journey = finished.journeys[number - 1]
  entry = try journey.milestones.first()
  end = try (if journey.fate() is none {
    finished.ended_at
  } else {
    journey.milestones.last()?.tick
  })

  var opening = Depot(finished.shift, finished.seed)
  while opening.tick < entry.tick { repeat_tick(edit opening, finished.flips) }
  Replay { journey, opening, last_tick: end + closing_ticks, flips: finished.flips }
}

pub fn Replay.advance(self, edit depot: Depot) { repeat_tick(edit depot, @flips) }

fn repeat_tick(edit depot: Depot, flips: [Flip]) {
  for flip in flips[flips.partition_point(it => it.tick < depot.tick)..] {
    if flip.tick > depot.tick { break }
    _ = depot.flip(flip.number)
  }

  depot.advance()
}
