// Plays a shift by itself. It runs the demonstration, and shows that every deal can be won.
import ./depot { Depot }
import ./grid { Heading, Spot }
import ./plan { Plan }
import ./reach { Standing, standing_of }
import ./traffic { Rider, device_reached }

// Sets each diverter that a box is about to reach. Call it before each tick.
pub fn steer(edit depot: Depot) {
  for index in 0..depot.traffic.riders.size {
    ahead = depot.traffic.riders[index].at.next(depot.traffic.riders[index].heading)
    some(:diverter(number)) = device_reached(depot.plan, ahead) else continue
    exit = best_exit(depot.plan, depot.traffic.riders[index].moved(depot.plan)) else continue
    while depot.plan.exit_at(ahead.cell()) != exit {
      if not depot.flip(number) { return }
    }
  }
}

// The exit that begins the shortest way to a scan, or from a scan to the truck, in one piece.
pub fn best_exit(plan: Plan, start: Rider) -> Heading? {
  var frontier = choices(plan, start).map(rider => (rider.heading, rider))
  var seen = Set<(Spot, Standing)>()
  while not frontier.is_empty() {
    var further = List<(Heading, Rider)>()
    for (first_exit, rider) in frontier {
      next = rider.at_next_tile(plan)
      if is_progress(plan, start, next) { return first_exit }
      state = (next.at, standing_of(next.parcel))
      if next.is_parked(plan) or seen.has(state) { continue }
      seen.add(state)
      for choice in choices(plan, next) { further.push((first_exit, choice)) }
    }

    frontier = further
  }

  none
}

fn choices(plan: Plan, rider: Rider) -> List<Rider> {
  tile = plan.tiles.get(rider.at.cell()) else panic("a box is off the belts")
  tile.exits.map(heading => Rider { ..rider, heading })
}

fn is_progress(plan: Plan, start: Rider, end: Rider) -> Bool {
  match start.parcel.known_truck() {
    some(truck) => device_reached(plan, end.at) == some(:bay(truck))
    none => end.parcel.is_scanned
  }
}
