import json

import ./autopilot
import ./built { shift_of }
import ./depot { Depot }
import ./design { Design, Setup, Stay }
import ./floor { Floor }
import ./grid { Cell }
import ./orientation { Side, orientations }
import ./parcel { Parcel, Truck }
import ./shifts { Shift, Visit }
import ./timetable { ticks_per_second }

pub fn parcel_facing(
  label: Side,
  truck: Truck = :a,
  tolerance: Int? = none,
  number: Int = 1,
) -> Parcel {
  orientation = orientations.first_where(it => it.label == label) else panic("every side has some")
  Parcel(number, "socks", orientation, truck, tolerance: tolerance)
}

// A shift with a box every second, and one truck that leaves after 100 seconds.
pub fn small_shift(sketch: Str, labels: [Side], arrives: Int = 0, fragile_count: Int = 0) -> Shift {
  visits: List<Visit> = [Visit { truck: :a, arrives, leaves: 100 }]
  Shift {
    number: 1,
    name: "Test",
    briefing: "",
    sketch,
    cat_bed: Cell { column: 0, row: 5 },
    visits,
    labels,
    fragile_count,
    seconds_between_boxes: 1,
  }
}

pub fn run_for(edit depot: Depot, seconds: Int) {
  for _ in 0..seconds * ticks_per_second { depot.advance() }
}

pub fn played_perfectly(shift: Shift, seed: Int) -> Depot {
  var depot = Depot(shift, seed)
  while depot.ended_at is none {
    autopilot.steer(edit depot)
    depot.advance()
  }

  depot
}

// Reads a floor from its marks, with a line for each row.
pub fn floor_from(drawing: Str) -> Floor {
  marks = drawing.lines().map(it => it.pad_end(16)).join("").pad_end(160)
  json.try_decode<Floor>(json.fill(`{"marks": ?}`, marks)) else panic("it couldn't be built")
}

// Two boxes with their labels on top, five seconds apart, and trucks that stay for 100 seconds.
pub fn small_setup(drawing: Str) -> Setup {
  Setup {
    floor: floor_from(drawing),
    label_counts: [2, 0, 0, 0, 0, 0],
    fragile_count: 0,
    seconds_between_boxes: 5,
    stays: List.filled(3, Stay { leaves: 100 }),
  }
}

// Two boxes for truck A, which comes 30 seconds late.
pub fn late_truck_setup() -> Setup {
  Setup {
    ..small_setup("I>S>A"),
    seconds_between_boxes: 3,
    stays: List.filled(3, Stay { arrives: 30, leaves: 100 }),
  }
}

// Flipping diverter 1 sends two fragile boxes over two drops.
pub fn smashing_setup() -> Setup {
  Setup { ..small_setup("I>S1>>>>>>A\n   >eDeD^"), fragile_count: 2, seconds_between_boxes: 20 }
}

// Flipping diverter 1 leads to bay B, whose truck leaves too soon to be dealt either box.
pub fn wrong_bay_setup() -> Setup {
  Setup {
    ..small_setup("I>S1>A\n   v\n   >>B"),
    seconds_between_boxes: 20,
    stays: [Stay { leaves: 100 }, Stay { leaves: 60 }, Stay {}],
  }
}

// Flipping diverter 1 sends four boxes for two trucks round and round.
pub fn roundabout_setup() -> Setup {
  Setup {
    ..small_setup(" v<<<<\n v   ^\nI>S>>12>A\n      v\n      >>B"),
    label_counts: [4, 0, 0, 0, 0, 0],
    seconds_between_boxes: 3,
    stays: [Stay { leaves: 80 }, Stay { leaves: 120 }, Stay {}],
  }
}

// Two boxes, 20 seconds apart, and trucks that stay for 180 seconds.
pub fn unhurried_setup(drawing: Str) -> Setup {
  Setup { ..small_setup(drawing), seconds_between_boxes: 20, stays: List.filled(3, Stay {}) }
}

// Two boxes, three seconds apart, and trucks that stay for 180 seconds.
pub fn brisk_setup(drawing: Str) -> Setup {
  Setup { ..unhurried_setup(drawing), seconds_between_boxes: 3 }
}

// Eight boxes, which are sent toward a bay before they're scanned.
pub fn guessing_setup() -> Setup {
  Setup {
    ..unhurried_setup("I>1S>A\n  v\n  >S>B"),
    label_counts: [8, 0, 0, 0, 0, 0],
    seconds_between_boxes: 3,
  }
}

pub fn shift_for(setup: Setup) -> Shift {
  shift_of(Design { name: "Test", setup }) else panic("it fails the check")
}

// The whole floor, with nine diverters, some side by side, and 24 fragile boxes for three trucks.
pub fn largest_setup() -> Setup {
  drawing = """
     vL<<RLDw<<
    I>LSL>>L>>3eDS2A
        vSL<v<s   R
        L >^L^D   4B
        S D^R^<<LR6
        v n^<^R7SS8
        >S^^R< S  S
          ^9 ^5<  S
           ^<1<   v
                  >C
    """
  Setup {
    floor: floor_from(drawing),
    label_counts: [24, 0, 0, 0, 0, 0],
    fragile_count: 24,
    seconds_between_boxes: 3,
    stays: List.filled(3, Stay { leaves: 600 }),
  }
}
