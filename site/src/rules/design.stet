// All that a player decides about a depot of their own.
import json { Json }

import ./floor { Floor }
import ./orientation { Side }
import ./parcel { Truck }
import ./piece { pieces_in }
import ./shifts { Shift, Visit }

pub const fewest_boxes = 2
pub const most_boxes = 24
pub const shortest_gap = 3
pub const longest_gap = 20
pub const last_second = 600

pub type Count = Int where 0 <= it <= most_boxes
pub type Gap = Int where shortest_gap <= it <= longest_gap
pub type Second = Int where 0 <= it <= last_second

pub data Stay { arrives: Second = 0, leaves: Second = 180 }
pub Stay is Json

// Everything but the name. Each number is in its own range, and the check compares them.
pub data Setup {
  floor: Floor,
  // How many labels face each way, in the order of `Side.all`.
  label_counts: List<Count>,
  fragile_count: Count,
  seconds_between_boxes: Gap,
  // In the order of `Truck.all`. A truck with no bay keeps its times, in case the bay comes back.
  stays: List<Stay>,
} where label_counts.size == Side.all.size and stays.size == Truck.all.size

pub Setup is Json

pub data Design { name: Text, setup: Setup }
pub Design is Json

pub fn empty_design() -> Design {
  setup = Setup {
    floor: Floor(Map()),
    label_counts: Side.all.map(side => if side == :up { fewest_boxes } else { 0 }),
    fragile_count: 0,
    seconds_between_boxes: 8,
    stays: Truck.all.map(_ => Stay {}),
  }

  Design { name: "My depot", setup }
}

pub fn design_of(shift: Shift) -> Design {
  setup = Setup {
    floor: Floor(pieces_in(shift.sketch)),
    label_counts: Side.all.map(side => shift.labels.count(it => it == side)),
    fragile_count: shift.fragile_count,
    seconds_between_boxes: shift.seconds_between_boxes,
    stays: Truck.all.map(truck => match shift.visits.first_where(it => it.truck == truck) {
      some(visit) => Stay { arrives: visit.arrives, leaves: visit.leaves }
      none => Stay {}
    }),
  }

  Design { name: shift.name, setup }
}

pub fn Design.title(self) -> Text {
  if @name.is_blank() { "Unnamed depot" } else { @name }
}

pub fn Design.copied(self) -> Design { Design { ..self, name: "Copy of {@title()}" } }

pub fn Setup.labels(self) -> List<Side> {
  Side.all.flat_map(side => List.filled(@label_counts[Int(side)], side))
}

// The visits of the trucks that have bays.
pub fn Setup.visits(self) -> List<Visit> {
  @floor.trucks().map(truck => {
    stay = @stays[Int(truck)]
    Visit { truck, arrives: stay.arrives, leaves: stay.leaves }
  })
}

// Whether two depots are the same, apart from the times of trucks that have no bay.
pub fn Setup.plays_like(self, other: Setup) -> Bool {
  claim result
    == (@floor == other.floor
      and @label_counts == other.label_counts
      and @fragile_count == other.fragile_count
      and @seconds_between_boxes == other.seconds_between_boxes
      and every truck in @floor.trucks() { @stays[Int(truck)] == other.stays[Int(truck)] })

  Setup { ..self, stays: other.stays } == other and @visits() == other.visits()
}
