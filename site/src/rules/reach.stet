// Where a lone box can be steered to.
import ./deal { tolerance_for }
import ./grid { Cell }
import ./orientation { Side, orientations }
import ./parcel { Parcel, Truck }
import ./plan { Plan }

// The bays that some flips get a box into, scanned and whole, if it comes in with its label here.
pub fn bays_in_reach(plan: Plan, label: Side, is_fragile: Bool) -> List<Truck> {
  facing = orientations.first_where(it => it.label == label) else panic("a side has four")
  tolerance = if is_fragile { tolerance_for(label) } else { none }
  intake = plan.cell_of(:intake) else panic("the plan has no intake")
  var waiting: List<(Cell, Parcel)> = [(intake, Parcel(1, "", facing, :a, tolerance: tolerance))]
  var seen = Set<(Cell, Standing)>(), bays = List<Truck>()
  while waiting.pop() is some((cell, parcel)) {
    if parcel.is_smashed() or seen.has((cell, standing_of(parcel))) { continue }
    seen.add((cell, standing_of(parcel)))
    tile = plan.tiles.get(cell) else panic("every belt leads to a tile")
    if tile.device is :bay(truck) {
      if parcel.is_scanned { bays.push(truck) }
      continue
    }

    for exit in tile.exits {
      device = plan.device_at(cell.next(exit)) else panic("every belt leads to a tile")
      waiting.push((cell.next(exit), parcel.after(device, exit)))
    }
  }

  bays
}

// All about a parcel that matters to where it can go from here. Its label stops mattering once it's
// been read, and a sturdy one's tumbles never do. So there are few of these, and a search ends.
pub data Standing { unread_label: Side?, tumbles_to_spare: Int? }

pub fn standing_of(parcel: Parcel) -> Standing {
  Standing {
    unread_label: if parcel.is_scanned { none } else { parcel.orientation.label },
    tumbles_to_spare: parcel.tumbles_to_spare(),
  }
}
