// What each truck is waiting for.
import ./depot { Depot, are_in_order }
import ./journey { Journey }
import ./parcel { Parcel, Truck }
import ./traffic { Rider }

// How many boxes on the belts are addressed to a truck. An unscanned one counts for none, since
// only a scan may reveal its truck. A smashed one stops counting before it's swept up.
pub fn boxes_waiting(depot: Depot, truck: Truck) -> Int {
  // Each of the shift's boxes counts once, from its scan until it's loaded, lost or smashed.
  claim result == depot.journeys.count(it => it.is_under_way() and is_wanted(it.parcel, truck))

  proof riders_count_as_journeys(depot.traffic.riders, depot.journeys, truck)
  depot.traffic.riders.count(it => it.parcel.known_truck() == truck and not it.parcel.is_smashed())
}

spec fn is_wanted(parcel: Parcel, truck: Truck) -> Bool {
  parcel.is_scanned and parcel.known_truck() == truck and not parcel.is_smashed()
}

// No box is on two clocks, and none that's scanned and whole is left off them all. Their total
// says nothing of an unscanned box.
pub proof fn counts_add_up(depot: Depot) {
  claim boxes_waiting(depot, :a) + boxes_waiting(depot, :b) + boxes_waiting(depot, :c)
    == depot.traffic.riders.count(it => it.parcel.is_scanned and not it.parcel.is_smashed())
}

// The boxes on the belts are just those whose journeys are under way, in the same order.
proof fn riders_count_as_journeys(riders: [Rider], journeys: [Journey], truck: Truck) {
  require are_in_order(riders)
  require every rider in riders {
    1 <= rider.parcel.number <= journeys.size
      and journeys[rider.parcel.number - 1].is_under_way()
      and journeys[rider.parcel.number - 1].parcel == rider.parcel
  }

  require every i, journey in journeys {
    if journey.is_under_way() {
      any rider in riders { rider.parcel.number == i + 1 }
    }
  }

  claim riders.count(it => is_wanted(it.parcel, truck))
    == journeys.count(it => it.is_under_way() and is_wanted(it.parcel, truck))

  if journeys.size > 0 {
    last = journeys.size - 1
    if journeys[last].is_under_way() {
      riders_count_as_journeys(riders[..riders.size - 1], journeys[..last], truck)
    } else {
      riders_count_as_journeys(riders, journeys[..last], truck)
    }
  }
}
