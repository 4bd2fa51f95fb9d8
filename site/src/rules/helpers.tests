import ./orientation { Side, orientations }
import ./parcel { Parcel, Truck }

pub fn parcel_facing(
  label: Side,
  truck: Truck = :a,
  tolerance: Int? = none,
  number: Int = 1,
) -> Parcel {
  orientation = orientations.first_where(it => it.label == label) else panic("every side has some")
  Parcel(number, "socks", orientation, truck, tolerance: tolerance)
}
