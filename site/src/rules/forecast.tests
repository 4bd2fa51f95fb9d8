import ./helpers { parcel_facing }
import ./parcel { Parcel }

fn forecast_from_intake(sketch: Str, parcel: Parcel, gone: [Truck] = []) -> Forecast {
  forecast(Plan(sketch), Rider { parcel, at: Spot { x: 10, y: 0 }, heading: :east }, gone)
}

fn scanned_for(truck: Truck) -> Parcel { parcel_facing(:up, truck: truck).after(:scanner, :east) }

expect forecast_from_intake("I/DSA", parcel_facing(:west)).route.map(it => it.x)
  == [10, 80, 160, 240]

expect forecast_from_intake("I/DSA", parcel_facing(:west)).prospect == :scanned
expect forecast_from_intake("I/DSA", parcel_facing(:up)).prospect == :unread
expect forecast_from_intake("I/D/DSA", parcel_facing(:down, tolerance: 1)).prospect == :smashed
expect forecast_from_intake("I>A", parcel_facing(:up)).prospect == :wrong_bay(:a)
expect forecast_from_intake("ISA", scanned_for(:a)).prospect == :own_bay(:a)
expect forecast_from_intake("ISA", scanned_for(:b)).prospect == :wrong_bay(:a)
expect forecast_from_intake("ISA", scanned_for(:a), gone: [:a]).prospect == :empty_bay(:a)
expect forecast_from_intake("I>v\n ^<", scanned_for(:a)).prospect == :circling

test "a forecast doesn't give away an unscanned box's truck" {
  sketch = each("ISA", "I>A")
  expect forecast_from_intake(sketch, parcel_facing(:up, truck: :a))
    == forecast_from_intake(sketch, parcel_facing(:up, truck: :b))
}

test "a fragile box on a loop with a drop isn't said to circle forever" {
  parcel = parcel_facing(:up, tolerance: 2).after(:scanner, :east)
  expect forecast_from_intake("I>/Dv\n ^<<<", parcel).prospect == :smashed
}
