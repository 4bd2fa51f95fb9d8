import ./design { Stay, design_of }
import ./helpers { floor_from, small_setup }
import ./shifts { first_day, peak_season, shifts }

// Each fault, with the columns and rows that it marks.
fn found_in(drawing: Str) -> List<(Problem, List<(Int, Int)>)> {
  floor_faults(floor_from(drawing))
    .map(fault => (fault.problem, fault.cells.map(it => (it.column, it.row)).sorted()))
}

test "no shift's floor has a fault, and each is surveyed as its plan is read" {
  sketch = shifts[each(0..6)].sketch
  expect floor_faults(floor_from(sketch)).is_empty()
  expect survey_of(floor_from(sketch)).tiles == Plan(sketch).tiles
}

test "there has to be an intake alone in the west, and bays alone and apart in the east" {
  expect found_in("") == [(:no_intake, []), (:no_bay, [])]
  expect found_in(">S>A") == [(:no_intake, [])]
  expect found_in("I1>S>A\nv<^\n>>^") == [(:intake_not_alone, [(0, 1), (0, 2)])]
  expect found_in("I1SA\n v\n B") == [(:bays_not_alone, [(1, 2)])]
  expect found_in("I>>1v\n   vA\n   >^")[0] == (:bays_not_alone, [(4, 0), (4, 2)])
  expect found_in("IS1A\n  >B") == [(:bays_too_close, [(3, 0), (3, 1)])]
  expect found_in("IS1A\n  v\n  >B") == []
}

test "a gap leaves the scanner before it leading nowhere, and the bay after it out of reach" {
  expect found_in("I>S A") == [(:dead_end(:scanner), [(2, 0)]), (:unreachable, [(4, 0)])]
}

test "a belt that nothing feeds is at fault, though it joins the line" {
  expect found_in("I>S>A\n ^") == [(:unreachable, [(1, 1)])]
}

test "a loop of eight tiles is allowed, and a shorter one is marked" {
  expect found_in(" v<<\n v ^\nI>S1>A") == []
  expect found_in(" v<<\nI>S1>A")
    == [(:short_loop(6), [(1, 0), (1, 1), (2, 0), (2, 1), (3, 0), (3, 1)])]
  expect found_in(" v<\nI>1SA") == [(:short_loop(4), [(1, 0), (1, 1), (2, 0), (2, 1)])]
}

test "belts merge only on a plain belt, and never head on" {
  expect found_in("  >>v\nI>1 >S>A\n  >>^") == [(:head_on, [(4, 1)])]
  expect found_in("I1>S>A\n >>^") == [(:merge_on(:scanner), [(3, 0)])]
  expect found_in("I1eDSA\n >>^") == [(:merge_on(:drop), [(3, 0)])]
  expect found_in("   >>v\nI1>2>>SA\n >>^") == [(:merge_on(:diverter(2)), [(3, 1)])]
}

test "no tile sends a box straight back" {
  expect found_in("I><A") == [(:sent_back, [(1, 0), (2, 0)]), (:unreachable, [(3, 0)])]
}

test "drops, posts and scanners don't go round corners" {
  expect found_in("Is\n D\n >SA") == [(:drop_from_the_side, [(1, 0)])]
  expect found_in("IL\n >A")[0] == (:dead_end(:post(:left)), [(1, 0)])
}

test "a diverter needs two ways out, and leads to every neighbor" {
  expect found_in("I1SA") == [(:too_few_exits(1), [(1, 0)])]
  expect found_in("I1>SA\n >^") == []
  expect found_in("I12>>SA\n v>^^\n >>>^") == []
  expect found_in(" S\nI1>SA\n >^") == [(:dead_end(:scanner), [(1, 0)])]
}

fn problems_in(setup: Setup) -> List<Problem> { faults_in(setup).map(it => it.problem) }

expect shifts.all(shift => problems_in(design_of(shift).setup).is_empty())

test "First day can't turn a label on the left, and takes three tumbles for one at the front" {
  var setup = design_of(first_day).setup
  setup.label_counts[Int(Side.north)] = 1
  expect faults_in(setup)
    == [Fault { problem: :no_way(:north, :a, false), cells: [Cell { column: 13, row: 4 }] }]
  setup.label_counts[Int(Side.north)] = 0
  setup.label_counts[Int(Side.east)] = 1
  expect problems_in(setup) == []
  setup.fragile_count = 1
  expect problems_in(setup) == [Problem.no_way(:east, :a, true)]
}

test "a box has to be scanned on the way to each bay, and to stay whole after its scan" {
  expect problems_in(small_setup("I1S>A\n v\n >>>B")) == [Problem.no_way(:up, :b, false)]
  setup = small_setup("IS1eDeDA\n  v\n  >eD>>B")
  expect problems_in(setup) == []
  expect problems_in(Setup { ..setup, fragile_count: 1 }) == [Problem.no_way(:up, :a, true)]
}

test "Peak season's last box is due at 90 seconds, so a truck has to stay until 160" {
  var setup = design_of(peak_season).setup
  setup.stays[1].leaves = 159
  expect problems_in(setup) == [Problem.no_truck_stays(160)]
  setup.stays[1].leaves = 160
  expect problems_in(setup) == []
}

test "a truck that has no bay counts for nothing" {
  var setup = small_setup("ISB")
  setup.stays = [Stay { leaves: 600 }, Stay { leaves: 74 }, Stay { arrives: 9, leaves: 9 }]
  expect problems_in(setup) == [Problem.no_truck_stays(75)]
}

test "there are 2 to 24 boxes, no more of them fragile, and a truck leaves after it arrives" {
  var setup = small_setup("ISA")
  setup.stays[0] = Stay { arrives: 599, leaves: 600 }
  for (up, fragile_count) in [(2, 2), (24, 24)] {
    expect problems_in(Setup { ..setup, label_counts: [up, 0, 0, 0, 0, 0], fragile_count }) == []
  }

  expect problems_in(Setup { ..setup, label_counts: [1, 0, 0, 0, 0, 0] }) == [Problem.box_count(1)]
  expect problems_in(Setup { ..setup, label_counts: [24, 1, 0, 0, 0, 0] })[0] == :box_count(25)
  expect problems_in(Setup { ..setup, fragile_count: 3 }) == [Problem.too_many_fragile]
  setup.stays[0].arrives = 600
  expect problems_in(setup) == [Problem.leaves_too_soon(:a)]
}
