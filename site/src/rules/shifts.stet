// The six shifts. piece.stet explains the marks in their sketches.
import ./grid { Cell }
import ./orientation { Side }
import ./parcel { Truck }

// When a truck is in its bay, in seconds from the start of the shift.
pub data Visit { key truck: Truck, arrives: Int = 0, leaves: Int }

pub data Shift {
  key number: Int,
  name: Text,
  briefing: Text,
  sketch: Text,
  cat_bed: Cell?,
  visits: List<Visit>,
  // Which way each box's label faces as it slides in.
  labels: List<Side>,
  // This many come in their listed order, so that a shift opens by teaching its idea.
  opening_boxes: Int = 2,
  fragile_count: Int = 0,
  seconds_between_boxes: Int,
}

pub const shifts: List<Shift> = [
  first_day,
  the_post,
  with_care,
  running_late,
  tumble_dryer,
  peak_season,
]

pub const first_day = Shift {
  number: 1,
  name: "First day",
  briefing: "A drop rolls a box forward, so a label at the back comes up on top. Get each box "
    + "scanned, then send it to the truck. If the scanner misses, go around again.",
  sketch: """
        >eD>v
        ^   v
    I>>>1>>>>S>v
      ^        v
      ^        2>A
      ^<<<<<<<<<
    """,
  cat_bed: Cell { column: 12, row: 0 },
  visits: [Visit { truck: :a, leaves: 135 }],
  labels: [:up, :west, :west, :up, :down, :west],
  seconds_between_boxes: 10,
}

const the_post = Shift {
  number: 2,
  name: "The turning post",
  briefing: "A label on the side just spins over a drop. Send it past the post first, to turn it "
    + "to the back. There are two trucks now, and only the scan says which.",
  sketch: """
       >Lv >eDv
       ^ v ^  v
    I>>1>>>2>>>Sv
     ^          v
     ^          3>A
     ^          v
     ^<<<<<<<<<<4>B
    """,
  cat_bed: Cell { column: 5, row: 4 },
  visits: [Visit { truck: :a, leaves: 125 }, Visit { truck: :b, leaves: 145 }],
  labels: [:north, :west, :north, :up, :north, :west, :east, :north],
  seconds_between_boxes: 9,
}

pub const with_care = Shift {
  number: 3,
  name: "Handle with care",
  briefing: "Pink boxes are fragile, and the heart counts the tumbles that one can take. Here the "
    + "drop is on the main line, and diverter 1 has three ways to choose from.",
  sketch: """
       >Lv  >>>v
       ^ v  ^  v
    I>>1>>>>2eD>Sv
     ^ v  ^      v
     ^ >R>^      3>A
     ^           v
     ^<<<<<<L<<<<4>B
    """,
  cat_bed: Cell { column: 9, row: 4 },
  visits: [Visit { truck: :a, leaves: 150 }, Visit { truck: :b, leaves: 120 }],
  labels: [:west, :south, :up, :north, :south, :up, :down, :west, :east, :north],
  fragile_count: 5,
  seconds_between_boxes: 8,
}

const running_late = Shift {
  number: 4,
  name: "Running late",
  briefing: "Two drops roll boxes in two directions. Truck C is stuck in traffic, so its boxes will "
    + "queue in the bay, and a long queue blocks everyone behind it.",
  sketch: """
       v<<<<L<<<<
    I>>v        5>A
       v        ^
     v<1        4>B
     s v        ^
     D v >eDv   3>C
     v v ^  v   ^
     >>>>2>>>>S>^
    """,
  cat_bed: Cell { column: 7, row: 2 },
  visits: [
    Visit { truck: :a, leaves: 120 },
    Visit { truck: :b, leaves: 140 },
    Visit { truck: :c, arrives: 70, leaves: 160 },
  ],
  labels: [:north, :west, :up, :north, :west, :down, :north, :up, :west, :east, :north, :west],
  fragile_count: 2,
  seconds_between_boxes: 7,
}

pub const tumble_dryer = Shift {
  number: 5,
  name: "The tumble dryer",
  briefing: "One little loop turns a box, and the other rolls it. Send each around as many times "
    + "as it needs, and try to remember which ones you left in there.",
  sketch: """
           v<<<
      v<L< s  ^
      v  ^ D  ^
    I>>>>1>>>>2Sv
     ^          v
     ^          3>A
     ^          v
     ^<<<<<<<<<<4>B
    """,
  cat_bed: Cell { column: 6, row: 5 },
  visits: [Visit { truck: :a, leaves: 135 }, Visit { truck: :b, leaves: 165 }],
  labels: [:down, :north, :east, :west, :south, :up, :down, :north, :west, :east, :up, :west],
  fragile_count: 3,
  seconds_between_boxes: 8,
}

pub const peak_season = Shift {
  number: 6,
  name: "Peak season",
  briefing: "Sixteen boxes, three trucks and no time for tea. The detour after diverter 2 has "
    + "its own drop and scanner. You can flip diverters while you're paused.",
  sketch: """
    I>>1eD>>2>S>>v
     ^ v  ^ s  ^ v
     ^ >L>^ D  ^ 3>A
     ^      >S>^ v
     ^           4>B
     ^<<R<<      v
     ^    ^      5>C
     ^<<<<6<<<<<<<
    """,
  cat_bed: Cell { column: 7, row: 5 },
  visits: [
    Visit { truck: :a, leaves: 115 },
    Visit { truck: :b, arrives: 45, leaves: 175 },
    Visit { truck: :c, leaves: 150 },
  ],
  labels: [
    :west, :up, :south, :north, :down, :east, :west, :south,
    :up, :north, :down, :south, :west, :east, :south, :up,
  ],
  fragile_count: 5,
  seconds_between_boxes: 6,
}
