import ./helpers { parcel_facing }

const visit = Visit { truck: :b, arrives: 10, leaves: 20 }

fn scanned(parcel: Parcel) -> Parcel { parcel.after(:scanner, :east) }

test "a box is loaded from the tick that its truck arrives until the tick before it leaves" {
  parcel = scanned(parcel_facing(:up, truck: :b))
  expect fate_in_bay(parcel, visit, 1199) is none
  expect fate_in_bay(parcel, visit, 1200) == :loaded
  expect fate_in_bay(parcel, visit, 2399) == :loaded
  expect fate_in_bay(parcel, visit, 2400) == :missed
}

test "a lucky guess doesn't count, and nor does another truck's box" {
  expect fate_in_bay(parcel_facing(:up, truck: :b), visit, 1500) == :unscanned
  expect fate_in_bay(scanned(parcel_facing(:up, truck: :a)), visit, 1500) == :wrong_truck
}

expect [0, 1, 120, 2399, 2400, 9000].map(tick => seconds_until(20, tick)) == [20, 20, 19, 1, 0, 0]
