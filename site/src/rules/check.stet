// Finds what keeps a depot from being played. README.md numbers these rules.
import ./deal { seconds_allowed }
import ./design { Setup, fewest_boxes, most_boxes }
import ./floor { Floor }
import ./grid { Cell }
import ./orientation { Side }
import ./parcel { Device, Truck }
import ./plan { Plan }
import ./reach { bays_in_reach }
import ./survey { Survey, survey_of }
import ./tiles { Tile, Tiles }

pub type Problem =
  | no_intake
  | intake_not_alone
  | no_bay
  | bays_not_alone
  | bays_too_close
  | unreachable
  | dead_end(Device)
  | merge_on(Device)
  | head_on
  | sent_back
  | drop_from_the_side
  | too_few_exits(diverter: Int)
  | short_loop(length: Int)
  | box_count(Int)
  | too_many_fragile
  | leaves_too_soon(Truck)
  | no_truck_stays(until: Int)
  | no_way(label: Side, truck: Truck, is_fragile: Bool)

// `cells` are the tiles to mark.
pub data Fault { key problem: Problem, cells: List<Cell> = [] }

// Six boxes can be on the belts at once, and they can't fill a loop of this many tiles.
pub const shortest_loop = 8

// Routes are only looked for once the belts are sound.
pub fn faults_in(setup: Setup) -> List<Fault> {
  on_floor = floor_faults(setup.floor)
  in_numbers = number_problems(setup).map(problem => Fault { problem })
  if on_floor.is_empty() { in_numbers + route_faults(setup) } else { on_floor + in_numbers }
}

fn number_problems(setup: Setup) -> List<Problem> {
  var problems = List<Problem>()
  (count, visits) = (setup.labels().size, setup.visits())
  if count < fewest_boxes or count > most_boxes { problems.push(:box_count(count)) }
  if setup.fragile_count > count { problems.push(:too_many_fragile) }
  for visit in visits {
    if visit.leaves <= visit.arrives { problems.push(:leaves_too_soon(visit.truck)) }
  }

  // With no trucks, the fault is that there's no bay.
  needed = (count - 1) * setup.seconds_between_boxes + seconds_allowed
  if not visits.is_empty() and visits.all(it => it.leaves < needed) {
    problems.push(:no_truck_stays(needed))
  }

  problems
}

fn route_faults(setup: Setup) -> List<Fault> {
  plan = Plan(setup.floor.sketch())
  var faults = List<Fault>()
  for label in Side.all {
    if setup.label_counts[Int(label)] == 0 { continue }
    sturdy = bays_in_reach(plan, label, false)
    whole = if setup.fragile_count > 0 { bays_in_reach(plan, label, true) } else { copy sturdy }
    for cell, piece in setup.floor.pieces() {
      :bay(truck) = piece else continue
      if whole.has(truck) { continue }
      faults.push(Fault { problem: :no_way(label, truck, sturdy.has(truck)), cells: [cell] })
    }
  }

  faults
}

fn floor_faults(floor: Floor) -> List<Fault> {
  survey = survey_of(floor)
  var faults = intake_faults(survey.tiles) + bay_faults(survey.tiles)
  for cell, tile in survey.tiles {
    if not survey.reached.has(cell) { continue }
    for problem in problems_at(survey, cell, tile) { mark(edit faults, problem, cell) }
  }

  // With no intake, it's no help to be told that nothing can be reached.
  if survey.reached.is_empty() { return faults }
  faults + fault_at(:unreachable, survey.tiles.keys().filter(it => not survey.reached.has(it)))
}

fn mark(edit faults: List<Fault>, problem: Problem, cell: Cell) {
  for edit fault in faults {
    if fault.problem == problem { return fault.cells.push(cell) }
  }

  faults.push(Fault { problem, cells: [cell] })
}

// There's no fault if there are no cells.
fn fault_at(problem: Problem, cells: List<Cell>) -> List<Fault> {
  if cells.is_empty() { [] } else { [Fault { problem, cells }] }
}

fn intake_faults(tiles: Tiles) -> List<Fault> {
  [intake] = tiles.keys().filter(it => tiles.get(it)?.device is some(:intake))
    else return [Fault { problem: :no_intake }]
  fault_at(
    :intake_not_alone,
    tiles.keys().filter(it => it != intake and it.column <= intake.column),
  )
}

fn bay_faults(tiles: Tiles) -> List<Fault> {
  bays = tiles.keys().filter(it => tiles.get(it)?.device is some(:bay(_)))
  dock = bays.map(it => it.column).max() else return [Fault { problem: :no_bay }]
  misplaced =
    tiles.keys().filter(it => if bays.has(it) { it.column < dock } else { it.column >= dock })
  crowded = bays.filter(it => bays.has(it.next(:north)) or bays.has(it.next(:south)))
  fault_at(:bays_not_alone, misplaced) + fault_at(:bays_too_close, crowded)
}

fn problems_at(survey: Survey, cell: Cell, tile: Tile) -> List<Problem> {
  var problems = List<Problem>()
  next_tiles = survey.next_tiles(cell)
  match tile.device {
    :bay(_) => {}
    :diverter(number) => if next_tiles.size < 2 { problems.push(:too_few_exits(number)) }
    else => if next_tiles.is_empty() { problems.push(:dead_end(tile.device)) }
  }

  // Two tiles that feed each other have that one fault, and don't count as a merge too.
  arrivals = survey.entries(cell)
  entries = arrivals.filter(it => not next_tiles.has(cell.next(it.reversed())))
  if entries.size < arrivals.size { problems.push(:sent_back) }
  if tile.device is :belt {
    if entries.any(it => entries.has(it.reversed())) { problems.push(:head_on) }
  } else if entries.size > 1 {
    problems.push(:merge_on(tile.device))
  } else if tile.device is :ramp | :drop and entries.any(it => it != tile.exit()) {
    problems.push(:drop_from_the_side)
  }

  if short_loop_through(survey, cell) is some(length) and length > 2 {
    problems.push(:short_loop(length))
  }

  problems
}

// The length of the shortest loop that a tile is on, if that's too short.
fn short_loop_through(survey: Survey, start: Cell) -> Int? {
  var frontier = Set.of([start])
  for length in 1..shortest_loop {
    frontier = Set.of(frontier.keys().flat_map(it => survey.next_tiles(it)))
    if frontier.has(start) { return length }
  }

  none
}
