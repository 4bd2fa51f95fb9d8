// What each truck is waiting for.
import ./depot { Depot }
import ./parcel { Truck }

// How many boxes on the belts are addressed to a truck. An unscanned one counts for none, since
// only a scan may reveal its truck. A smashed one stops counting before it's swept up.
pub fn boxes_waiting(depot: Depot, truck: Truck) -> Int {
  depot.traffic.riders.count(it => it.parcel.known_truck() == truck and not it.parcel.is_smashed())
}
