// Where a box will go if no diverter is flipped.
import ./grid { Spot }
import ./parcel { Truck }
import ./plan { Plan }
import ./traffic { Rider, device_reached }

pub type Prospect =
  | scanned
  | unread
  | smashed
  | own_bay(Truck)
  | empty_bay(Truck)
  | wrong_bay(Truck)
  | circling

pub data Forecast { route: List<Spot>, prospect: Prospect }

// An unscanned box's forecast ends at the next scanner, so that it can't give the truck away.
// `gone` has the trucks that have already left.
pub fn forecast(plan: Plan, start: Rider, gone: [Truck]) -> Forecast {
  var rider = start, route: List<Spot> = [start.at]

  // A lap that costs a fragile box a tumble doesn't bring it back to the same state.
  var seen = Set<(Spot, Int?)>()
  loop {
    if stop_of(plan, rider, gone) is some(prospect) { return Forecast { route, prospect } }
    rider = rider.at_next_tile(plan)
    route.push(rider.at)

    // Keep this a pattern. In a page, Stet 56 makes `== some(:scanner)` true of every device.
    if not start.parcel.is_scanned and device_reached(plan, rider.at) is some(:scanner) {
      return Forecast { route, prospect: if rider.parcel.is_scanned { :scanned } else { :unread } }
    }

    state = (rider.at, rider.parcel.tumbles_to_spare())
    if seen.has(state) { return Forecast { route, prospect: :circling } }
    seen.add(state)
  }
}

fn stop_of(plan: Plan, rider: Rider, gone: [Truck]) -> Prospect? {
  if rider.parcel.is_smashed() { return :smashed }
  some(:bay(truck)) = device_reached(plan, rider.at) else return none
  if gone.has(truck) { return :empty_bay(truck) }
  if rider.parcel.known_truck() == truck { :own_bay(truck) } else { :wrong_bay(truck) }
}

pub fn Prospect.is_good(self) -> Bool { self is :scanned | :own_bay(_) }

// Whether the box will be lost.
pub fn Prospect.is_dire(self) -> Bool { self is :smashed | :empty_bay(_) | :wrong_bay(_) }
