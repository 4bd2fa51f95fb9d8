// Plays part of a finished shift again, by making the same flips in a fresh copy of its depot.
import ./depot { Depot, Flip }
import ./grid { Spot }
import ./journey { Journey }
import ./timetable { in_seconds, ticks_per_second }

pub type Replay {
  pub readonly journey: Journey,
  // The depot as it was when the box came in.
  pub readonly opening: Depot,
  pub readonly last_tick: Int,
  flips: List<Flip>,
  // The depot at regular times from the opening on, so that no moment takes long to get to.
  stills: List<Depot>,
  // Where the box is at each tick from the opening on, or where it left the belts.
  trail: List<Spot>,
}
  claim every i, still in @stills {
    is_seen_after(still, @opening, @flips, i * ticks_between_stills)
  }

const ticks_between_stills = 5 * ticks_per_second

// The depot that's seen after watching this many ticks from the opening, one by one.
pub spec fn watched_for(opening: Depot, flips: [Flip], ticks: Int) -> Depot {
  if ticks <= 0 { opening } else { repeated(watched_for(opening, flips, ticks - 1), flips) }
}

// A claim can't call `repeat_tick`, since that edits, so it calls this.
pub fn repeated(depot: Depot, flips: [Flip]) -> Depot {
  var next = copy depot
  repeat_tick(edit next, flips)
  next
}

pub spec fn is_seen_after(depot: Depot, opening: Depot, flips: [Flip], ticks: Int) -> Bool {
  ticks >= 0
    and depot.tick == opening.tick + ticks
    and identical(depot, watched_for(opening, flips, ticks))
}

// Only one depot is shown at each tick, so it doesn't matter how that tick was reached.
pub spec fn Replay.shows(self, depot: Depot) -> Bool {
  is_seen_after(depot, @opening, @flips, depot.tick - @opening.tick)
}

// A replay lingers this long on how the journey ended.
const closing_ticks = 2 * ticks_per_second

// Returns none for a box that never came in.
pub fn replay_of(finished: Depot, number: Int) -> Replay? {
  journey = finished.journeys[number - 1]
  entry = try journey.milestones.first()
  end = try (if journey.ending() is none {
    finished.ended_at
  } else {
    journey.milestones.last()?.tick
  })

  var opening = Depot(finished.shift, finished.seed)
  while opening.tick < entry.tick { repeat_tick(edit opening, finished.flips) }
  last_tick = end + closing_ticks
  var depot = copy opening, stills = List<Depot>(), trail = List<Spot>()
  for elapsed in 0..=last_tick - opening.tick {
    invariant is_seen_after(depot, opening, finished.flips, elapsed)
    invariant stills.size == (elapsed + ticks_between_stills - 1) / ticks_between_stills
    invariant every i, still in stills {
      is_seen_after(still, opening, finished.flips, i * ticks_between_stills)
    }

    if elapsed % ticks_between_stills == 0 { stills.push(depot) }
    trail.push(spot_of(depot, number))
    repeat_tick(edit depot, finished.flips)
  }

  Replay { journey, opening, last_tick, flips: finished.flips, stills, trail }
}

fn spot_of(depot: Depot, number: Int) -> Spot {
  if depot.rider(number) is some(rider) { return rider.at }
  depot.journeys[number - 1].milestones.last()?.at else panic("it came in")
}

// The depot that watching from the opening comes to at this tick. A tick that's beyond either end
// of the replay gets that end.
pub fn Replay.depot_at(self, tick: Int) -> Depot {
  claim @shows(result) and result.tick == max(@opening.tick, min(tick, @last_tick))

  elapsed = tick.clamp(@opening.tick, @last_tick) - @opening.tick
  var depot = copy @stills[elapsed / ticks_between_stills]
  for step in 0..elapsed % ticks_between_stills {
    invariant @shows(depot)
      and depot.tick == @opening.tick + elapsed - elapsed % ticks_between_stills + step

    @advance(edit depot)
  }

  depot
}

// Where the box has been at each tick, up to and including this one.
pub fn Replay.trail_until(self, tick: Int) -> [Spot] { @trail[..=tick - @opening.tick] }

pub fn Replay.advance(self, edit depot: Depot) {
  claim depot.tick == old depot.tick + 1
  claim if @shows(old depot) { @shows(depot) }

  repeat_tick(edit depot, @flips)
}

// A replay slows to life speed around each event, and hurries through the stretches between.
pub fn Replay.speed_at(self, tick: Int) -> F64 {
  nearest = @journey.milestones.map(it => (it.tick - tick).abs()).min() else panic("it came in")
  to_the_end = max(0, @last_tick - closing_ticks - tick)
  (in_seconds(min(nearest, to_the_end)) * 1.2).clamp(1.0, 5.0)
}

fn repeat_tick(edit depot: Depot, flips: [Flip]) {
  claim depot.tick == old depot.tick + 1

  for flip in flips[flips.partition_point(it => it.tick < depot.tick)..] {
    if flip.tick > depot.tick { break }
    _ = depot.flip(flip.number)
  }

  depot.advance()
}
