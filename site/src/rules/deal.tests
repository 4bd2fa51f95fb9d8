import crc

import ./grid { Heading }
import ./helpers { small_shift }
import ./shifts { peak_season, shifts }

test "a deal has the shift's labels and fragile boxes, and gives no truck away" (seed: u8) {
  for shift in shifts {
    parcels = deal(shift, seed)
    expect parcels.map(it => it.number) == List.filled_by(shift.labels.size, i => i + 1)
    expect parcels.count(it => it.tolerance is not none) == shift.fragile_count
    expect parcels.all(it => it.known_truck() is none)
    expect parcels[..2].map(it => it.orientation.label) == shift.labels[..2]
    for side in Side.all {
      expect parcels.count(it => it.orientation.label == side)
        == shift.labels.count(it => it == side)
    }
  }
}

expect deal(peak_season, 3) == deal(peak_season, 3)
expect deal(peak_season, 3) != deal(peak_season, 4)

test "a dealt fragile box survives one tumble, or two with its label underneath" {
  labels: List<Side> = [:up, :down, :north, :east, :south, :west]
  for parcel in deal(small_shift("ISA", labels, fragile_count: 6), 0) {
    once = parcel.after(:drop, :east)
    twice = once.after(:drop, :east)
    expect not once.is_smashed() and twice.after(:drop, :east).is_smashed()
    expect twice.is_smashed() == (parcel.orientation.label != :down)
  }
}

test "up to 24 boxes each hold something different, however many are fragile" {
  count = each(2, 17, 24)
  for fragile_count in 0..=count {
    parcels = deal(small_shift("ISA", List.filled(count, Side.up), fragile_count: fragile_count), 0)
    expect Set.of(parcels.map(it => it.contents)).size == count
    expect parcels.count(it => it.tolerance is not none) == fragile_count
  }
}

fn dealt_as_text(shift: Shift, seed: Int) -> Text {
  deal(shift, seed)
    .map(parcel => {
      facing = parcel.orientation
      var read = copy parcel
      for heading in [Heading.east, Heading.north] {
        for _ in 0..4 { read = read.after(:drop, heading).after(:scanner, heading) }
      }

      truck = read.known_truck() else panic("every face has been on top")
      "{parcel.contents} {facing.label.name} {facing.print_top.name} {truck.letter}"
    })
    .join(", ")
}

test "the 72 deals of the six shifts are the ones that they've always had" {
  all = shifts.flat_map(shift => List.filled_by(deal_count, seed => dealt_as_text(shift, seed)))
  expect crc.crc32(0, all.join("\n")) == 250242289
}
