// Where a box will go if no diverter is flipped.
import ./depot { Depot }
import ./grid { Spot }
import ./parcel { Parcel, Truck }
import ./timetable { fate_in_bay, presence }
import ./traffic { Rider, device_reached }

pub type Prospect =
  | scanned
  | unread
  | smashed
  | own_bay(Truck)
  | empty_bay(Truck)
  | wrong_bay(Truck)
  | circling

pub data Forecast { route: List<Spot>, prospect: Prospect }

// An unscanned box's forecast ends at the next scanner, so that it can't give the truck away. It
// goes further only to a loss that comes before another diverter, whichever truck the box is for.
// It doesn't foresee a queue, so the box may get to a bay later than it says, but never sooner.
pub fn forecast(depot: Depot, start: Rider) -> Forecast {
  // The box is scanned on the way, in imagination, and would then tell its truck.
  claim if not start.parcel.is_scanned { Parcel.known_truck never called }

  var rider = start, route: List<Spot> = [start.at], tick = depot.tick
  var to_scanner: Forecast? = none

  // A lap that costs a fragile box a tumble doesn't bring it back to the same state.
  var seen = Set<(Spot, Int?)>()
  loop {
    stop = if start.parcel.is_scanned {
      stop_of(depot, rider, tick)
    } else {
      sure_loss_of(depot, rider, tick)
    }

    if stop is some(prospect) { return Forecast { route, prospect } }
    if to_scanner is some(shorter)
        and device_reached(depot.plan, rider.at) is some(:diverter(_) | :bay(_)) {
      return shorter
    }

    next = rider.at_next_tile(depot.plan)
    tick += (next.at.x - rider.at.x).abs() + (next.at.y - rider.at.y).abs()
    rider = next
    route.push(rider.at)

    // Keep this a pattern. In a page, Stet 56 makes `== some(:scanner)` true of every device.
    is_at_scanner = device_reached(depot.plan, rider.at) is some(:scanner)
    if is_at_scanner and not start.parcel.is_scanned and to_scanner is none {
      to_scanner = Forecast {
        route,
        prospect: if rider.parcel.is_scanned { :scanned } else { :unread },
      }
    }

    state = (rider.at, rider.parcel.tumbles_to_spare())
    if seen.has(state) {
      return to_scanner else Forecast { route, prospect: :circling }
    }

    seen.add(state)
  }
}

fn stop_of(depot: Depot, rider: Rider, tick: Int) -> Prospect? {
  if rider.parcel.is_smashed() { return :smashed }
  some(:bay(truck)) = device_reached(depot.plan, rider.at) else return none
  match fate_in_bay(rider.parcel, depot.visit_of(truck), tick) {
    none | some(:loaded) => :own_bay(truck)
    some(:missed) => :empty_bay(truck)
    else => :wrong_bay(truck)
  }
}

// How a box is lost where it is now, if it would be whichever truck it was for.
fn sure_loss_of(depot: Depot, rider: Rider, tick: Int) -> Prospect? {
  if rider.parcel.is_smashed() { return :smashed }
  some(:bay(truck)) = device_reached(depot.plan, rider.at) else return none
  has_gone = presence(depot.visit_of(truck), tick) is :gone
  if has_gone or not rider.parcel.is_scanned { :wrong_bay(truck) } else { none }
}

pub fn Prospect.is_good(self) -> Bool { self is :scanned | :own_bay(_) }

// Whether the box will be lost.
pub fn Prospect.is_dire(self) -> Bool { self is :smashed | :empty_bay(_) | :wrong_bay(_) }
