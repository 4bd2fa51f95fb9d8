import ./helpers { parcel_facing }
import ./orientation { Side }

test "a scanner reveals the truck only when the label is on top" {
  for side in Side.all {
    parcel = parcel_facing(side, truck: :b)
    expect parcel.known_truck() is none
    expect parcel.after(:scanner, :east).known_truck() == (if side == :up { Truck.b } else { none })
  }
}

test "a label on the left comes up after a left turn and a drop" {
  turned = parcel_facing(:north).after(:post(:left), :east)
  expect turned.orientation.label == :west
  expect turned.after(:drop, :east).orientation.label == :up
}

test "a parcel stays scanned when its label rolls away" {
  parcel = parcel_facing(:up).after(:scanner, :east).after(:drop, :east).after(:scanner, :east)
  expect parcel.known_truck() == :a
}

test "a fragile parcel survives its tolerance, and is smashed by one tumble more" {
  once = parcel_facing(:up, tolerance: 1).after(:drop, :east)
  expect once.tumbles_to_spare() == 0 and not once.is_smashed()
  expect not once.after(:post(:right), :east).is_smashed()
  expect once.after(:drop, :south).is_smashed()
}
