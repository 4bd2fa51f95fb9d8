import ./shifts { shifts }

test "a deal has the shift's labels and fragile boxes, and gives no truck away" (seed: u8) {
  for shift in shifts {
    parcels = deal(shift, seed)
    expect parcels.map(it => it.number) == List.filled_by(shift.labels.size, i => i + 1)
    expect parcels.count(it => it.tolerance is not none) == shift.fragile_count
    expect parcels.all(it => it.known_truck() is none)
    for side in Side.all {
      expect parcels.count(it => it.orientation.label == side)
        == shift.labels.count(it => it == side)
    }
  }
}

expect deal(shifts[5], 3) == deal(shifts[5], 3)
expect deal(shifts[5], 3) != deal(shifts[5], 4)
