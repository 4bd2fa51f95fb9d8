// Where a box will go if no diverter is flipped.
import ./depot { Depot }
import ./grid { Spot }
import ./parcel { Device, Parcel, Truck }
import ./plan { Plan }
import ./shifts { Visit }
import ./timetable { fate_in_bay, presence }
import ./traffic { Rider, device_reached }

pub type Prospect =
  | scanned
  | unread
  | smashed
  | circling
  // A scanned box gets to its own bay in time, gets there too late, or gets to another truck's.
  | own_bay(Truck)
  | empty_bay(Truck)
  | wrong_bay(Truck)
  // An unscanned box is lost at this bay whichever truck it's for, by being unread or too late.
  | turned_away(Truck)

pub data Forecast { route: List<Spot>, prospect: Prospect }

// It doesn't foresee a queue, so the box may get to a bay later than it says, but never sooner.
pub fn forecast(depot: Depot, start: Rider) -> Forecast {
  // The box is scanned on the way, in imagination, and would then tell its truck.
  claim if not start.parcel.is_scanned { Parcel.known_truck never called }

  if start.parcel.is_scanned { after_scan(depot, start) } else { before_scan(depot, start) }
}

// A scanned box's forecast goes all the way to a bay, a smash or a full lap.
fn after_scan(depot: Depot, start: Rider) -> Forecast {
  var ride = Ride(start, depot.tick)
  prospect: Prospect = match ride.go_on(depot.plan, _ => false) {
    :smash => :smashed
    :bay(truck) => match fate_in_bay(ride.rider.parcel, depot.visit_of(truck), ride.tick) {
      none | some(:loaded) => :own_bay(truck)
      some(:missed) => :empty_bay(truck)
      else => :wrong_bay(truck)
    }
    :lap | :goal => :circling
  }

  ride.ending_in(prospect)
}

// An unscanned box's forecast ends at the next scanner, so that it can't give the truck away. It
// goes further only to a loss that comes before another diverter, whichever truck the box is for.
fn before_scan(depot: Depot, start: Rider) -> Forecast {
  var ride = Ride(start, depot.tick)
  match ride.go_on(depot.plan, device => device is :scanner) {
    :smash => return ride.ending_in(:smashed)
    :bay(truck) => return ride.ending_in(:turned_away(truck))
    :lap => return ride.ending_in(:circling)
    :goal => {}
  }

  to_scanner = ride.ending_in(if ride.rider.parcel.is_scanned { :scanned } else { :unread })
  match ride.go_on(depot.plan, device => device is :diverter(_)) {
    :smash => ride.ending_in(:smashed)
    :bay(truck) if not ride.could_load_at(depot.visit_of(truck)) =>
      ride.ending_in(:turned_away(truck))
    :bay(_) | :lap | :goal => to_scanner
  }
}

// A box that's sent ahead in imagination, a tile at a time.
type Ride {
  rider: Rider,
  tick: Int,
  route: List<Spot>,
  // A lap that costs a fragile box a tumble doesn't bring it back to the same state.
  seen: Set<(Spot, Int?)> = Set(),
}

fn Ride.new(rider: Rider, tick: Int) -> Ride { Ride { rider, tick, route: [rider.at] } }

type Stop = smash | bay(Truck) | lap | goal

// Rides on to the next device that's a goal, unless something stops the box first.
fn Ride.go_on(edit self, plan: Plan, is_goal: fn(Device) -> Bool) -> Stop {
  loop {
    if @rider.parcel.is_smashed() { return :smash }
    if device_reached(plan, @rider.at) is some(:bay(truck)) { return :bay(truck) }
    next = @rider.at_next_tile(plan)
    @tick += (next.at.x - @rider.at.x).abs() + (next.at.y - @rider.at.y).abs()
    @rider = next
    @route.push(@rider.at)

    state = (@rider.at, @rider.parcel.tumbles_to_spare())
    if @seen.has(state) { return :lap }
    @seen.add(state)
    if device_reached(plan, @rider.at) is some(device) and is_goal(device) { return :goal }
  }
}

// Whether the box would be loaded in this truck's bay, if it turned out to be for this truck.
fn Ride.could_load_at(self, visit: Visit) -> Bool {
  @rider.parcel.is_scanned and presence(visit, @tick) is not :gone
}

fn Ride.ending_in(self, prospect: Prospect) -> Forecast { Forecast { route: @route, prospect } }

pub fn Prospect.is_good(self) -> Bool { self is :scanned | :own_bay(_) }

// Whether the box will be lost.
pub fn Prospect.is_dire(self) -> Bool {
  self is :smashed | :empty_bay(_) | :wrong_bay(_) | :turned_away(_)
}
