import ./rules/grid { Heading, Spot }
import ./rules/helpers { parcel_facing }
import ./rules/parcel { Parcel }

fn said_of(parcel: Parcel, heading: Heading) -> Text {
  about_box(Rider { parcel, at: Spot { x: 0, y: 0 }, heading })
}

expect said_of(parcel_facing(:north), :east) == "Label on its left."
expect said_of(parcel_facing(:north), :west) == "Label on its right."
expect said_of(parcel_facing(:north), :north) == "Label at the front."

expect said_of(parcel_facing(:down, tolerance: 2), :east)
  == "Label underneath. Fragile: can take 2 tumbles."

expect said_of(parcel_facing(:west, tolerance: 1).after(:drop, :east), :east)
  == "Label on top. Fragile: no more tumbles!"
