// Checks that a depot's belts can't lock, and that its records add up, for other tests to use.
import ./depot { Depot }
import ./grid { Heading, Spot, tile_steps }
import ./journey { Journey }
import ./plan { Plan }
import ./traffic { Rider, are_apart }

pub fn expect_order(depot: Depot) {
  riders = depot.traffic.riders
  expect riders.all(it => depot.plan.tiles.has(it.at.cell()))
  finished = depot.journeys.count(it => it.ending() is not none)
  expect depot.boxes_to_come() + riders.size + finished == depot.shift.labels.size

  // The belts only stand still behind a box that's smashed or is waiting for its truck.
  expect riders.is_empty()
    or riders.any(it => it.still_for == 0 or it.is_parked(depot.plan))
    or depot.journeys.any(it => it.milestones.last()?.tick == depot.tick)

  expect not has_a_lock(riders)
}

// Whether some boxes are all waiting for each other, even if the rest are still moving.
pub fn has_a_lock(riders: [Rider]) -> Bool {
  blocked = riders.filter(
    rider => riders.any(
      other => other.at != rider.at and not are_apart(rider.at.next(rider.heading), other.at)
    )
  )
  not blocked.is_empty() and (blocked.size == riders.size or has_a_lock(blocked))
}

// For each spot that a box can be at, the spots from which another box would hold it up.
fn waits_in(plan: Plan) -> Map<Spot, List<Spot>> {
  var headings = Map<Spot, List<Heading>>()
  for cell, tile in plan.tiles {
    for exit in tile.exits {
      var at = cell.center()
      for _ in 0..tile_steps {
        headings.get_or_insert(at, []).push(exit)
        at = at.next(exit)
      }
    }
  }

  spots = headings.keys()
  var waits = Map<Spot, List<Spot>>()
  for at, ways in headings {
    waits[at] = ways.flat_map(way => {
      wanted = at.next(way)
      spots.filter(other => not are_apart(wanted, other) and are_apart(at, other))
    })
  }

  waits
}

// Whether this many boxes, or fewer, could be placed in a ring with each waiting for the next.
pub fn can_lock(plan: Plan, boxes: Int) -> Bool {
  waits = waits_in(plan)
  for start, _ in waits {
    var reached = Set.of([start])
    for _ in 0..boxes {
      var further = Set<Spot>()
      for at in reached {
        for other in waits.get(at) else panic("it's on a belt") { further.add(other) }
      }

      if further.has(start) { return true }
      reached = further
    }
  }

  false
}

// Every tumble, scan and smash is noted, and each tick until a smash is a step or a wait.
pub fn expect_full_record(journey: Journey, last_tick: Int) {
  entry = journey.milestones.first() else return
  tumbles = journey.milestones.filter(it => it.event is :tumbled)
  expect tumbles.size == journey.parcel.tumbles
  expect journey.milestones.count(it => it.event is :scanned(_))
    == (if journey.parcel.is_scanned { 1 } else { 0 })
  expect journey.milestones.count(it => it.event is :smashed)
    == (if journey.parcel.is_smashed() { 1 } else { 0 })

  stop = if journey.parcel.is_smashed() {
    tumbles.last()
  } else {
    journey.milestones.first_where(it => it.event is :ended(_))
  }

  expect journey.steps + journey.ticks_queuing == (stop?.tick else last_tick) - entry.tick
}
