// The boxes that are on the belts, and how they keep out of each other's way.
import ./grid { Cell, Heading, Spot, tile_steps }
import ./parcel { Device, Parcel, Truck }
import ./plan { Plan }

// A box is a cube with edges of this many steps.
pub const box_steps = 50

// Each box keeps a square this wide to itself. That's more than the diagonal of a face, so a box
// has room to roll or turn however tight the queue is.
pub const clearance = 72

claim 2 * box_steps * box_steps < clearance * clearance

// A parcel on its way. `still_for` counts the ticks since it last moved.
pub data Rider { parcel: Parcel, at: Spot, heading: Heading, still_for: Size = 0 }

pub fn are_apart(a: Spot, b: Spot) -> Bool {
  claim result == ((a.x - b.x).abs() >= 72 or (a.y - b.y).abs() >= 72)

  max((a.x - b.x).abs(), (a.y - b.y).abs()) >= clearance
}

// A device acts on a box just as the box reaches the center of its tile.
pub fn device_reached(plan: Plan, spot: Spot) -> Device? {
  claim if not spot.is_center() { result is none }
  claim if spot.is_center() { result == plan.tiles.get(spot.cell())?.device }
  claim result == device_centered_on(plan, spot)

  if spot.is_center() { plan.device_at(spot.cell()) } else { none }
}

pub spec fn device_centered_on(plan: Plan, spot: Spot) -> Device? {
  if spot.x % tile_steps != 0 or spot.y % tile_steps != 0 { return none }
  plan.tiles.get(Cell { column: spot.x / tile_steps, row: spot.y / tile_steps })?.device
}

// A box stays where it is once it's smashed, or has come to the end of its belt.
pub fn Rider.is_parked(self, plan: Plan) -> Bool {
  claim result == (@parcel.is_smashed() or any truck: Truck { @is_in_bay(truck, plan) })

  @parcel.is_smashed() or device_reached(plan, @at) is some(:bay(_))
}

pub spec fn Rider.is_in_bay(self, truck: Truck, plan: Plan) -> Bool {
  device_reached(plan, @at) == some(:bay(truck))
}

// The box is on the line from a tile's center to the next, and heads along one of that tile's
// exits. If the next is a bay, the line ends at its center.
pub spec fn Rider.is_on_a_belt(self, plan: Plan) -> Bool {
  opaque

  any cell: Cell { @is_leaving(cell, plan) }
}

pub spec fn Rider.is_leaving(self, cell: Cell, plan: Plan) -> Bool {
  (east, south) = (@at.x - cell.column * tile_steps, @at.y - cell.row * tile_steps)
  (along, across) = match @heading {
    :north => (-south, east)
    :east => (east, south)
    :south => (south, east)
    :west => (-east, south)
  }

  plan.has_exit(cell, @heading)
    and across == 0
    and 0 <= along <= tile_steps
    and (along < tile_steps or device_centered_on(plan, @at) is some(:bay(_)))
}

// The box holds this parcel, changed only by a device that it has just reached.
pub spec fn Rider.carries(self, parcel: Parcel, device: Device?) -> Bool {
  opaque

  if @still_for == 0 and device is some(reached) {
    any heading: Heading { @parcel == parcel.after(reached, heading) }
  } else {
    @parcel == parcel
  }
}

// The box as it is one step further on.
pub fn Rider.moved(self, plan: Plan) -> Rider {
  claim result.at == @at.next(@heading)
  claim result.parcel == match device_reached(plan, result.at) {
    some(device) => @parcel.after(device, @heading)
    none => @parcel
  }

  // It changes course only at a tile's center, where it takes the exit that the tile is set to.
  claim result.heading == match plan.tiles.get(result.at.cell()) {
    some(tile) if result.at.is_center() and tile.device is not :bay(_) => tile.exits[0]
    else => @heading
  }

  claim result.still_for == 0
  claim if @is_on_a_belt(plan) and not @is_parked(plan) { result.is_on_a_belt(plan) }

  at = @at.next(@heading)
  if at.is_center() and plan.tiles.get(at.cell()) is some(tile) {
    heading = tile.exits.first() else @heading
    return Rider { parcel: @parcel.after(tile.device, @heading), at, heading }
  }

  Rider { ..self, at, still_for: 0 }
}

// The box as it will be when it reaches the center of the next tile.
pub fn Rider.at_next_tile(self, plan: Plan) -> Rider {
  var at = @at
  while not at.next(@heading).is_center() { at = at.next(@heading) }
  Rider { ..self, at }.moved(plan)
}

pub fn Rider.held(self) -> Rider {
  // A box that's stuck on a device isn't rolled or turned again.
  claim result.at == @at and result.parcel == @parcel

  // However long it waits, it goes on the way that it was going.
  claim result.heading == @heading and result.still_for == @still_for + 1

  Rider { ..self, still_for: @still_for + 1 }
}

pub type Traffic { pub readonly riders: List<Rider> }
  // No two boxes ever overlap.
  claim every i in 0..@riders.size {
    every j in 0..@riders.size { i == j or are_apart(@riders[i].at, @riders[j].at) }
  }

pub fn Traffic.new() -> Traffic { Traffic { riders: [] } }

// Puts a box on the belts, unless another is in its place.
pub fn Traffic.admit(edit self, rider: Rider) -> Bool {
  claim result == every other in old @riders { are_apart(other.at, rider.at) }
  claim @riders == if result { old @riders + [rider] } else { old @riders }

  if @riders.any(other => not are_apart(other.at, rider.at)) { return false }
  @riders.push(rider)
  true
}

pub fn Traffic.remove(edit self, index: Int) {
  require 0 <= index < @riders.size
  claim @riders == (old @riders).without(index)

  _ = @riders.remove(index)
}

pub spec fn is_in_the_way(other: Rider, rider: Rider) -> Bool {
  opaque

  (rider.at.x + rider.heading.dx - other.at.x).abs() < 72
    and (rider.at.y + rider.heading.dy - other.at.y).abs() < 72
}

// Whether a box's next step would take it too close to another.
pub fn is_blocked(riders: [Rider], index: Int) -> Bool {
  require 0 <= index < riders.size
  claim result == any j in 0..riders.size { j != index and is_in_the_way(riders[j], riders[index]) }

  wanted = riders[index].at.next(riders[index].heading)
  for other_index, other in riders {
    if other_index != index and not are_apart(wanted, other.at) { return true }
  }

  false
}

// Moves one box a step, exactly if it isn't parked and has room.
fn Traffic.nudge(edit self, index: Int, plan: Plan) {
  require 0 <= index < @riders.size
  spec before = old @riders
  spec must_wait = before[index].is_parked(plan) or is_blocked(before, index)
  claim @riders.size == before.size
  claim @riders[index] == if must_wait { before[index].held() } else { before[index].moved(plan) }
  claim @riders[index].follows_from(before[index], plan)
  claim every i in 0..before.size { i == index or @riders[i] == before[i] }

  if @riders[index].is_parked(plan) or is_blocked(@riders, index) {
    @riders[index] = @riders[index].held()
  } else {
    @riders[index] = @riders[index].moved(plan)
  }
}

// Gives each box its turn to move. The oldest goes first, which settles a tie at a merge.
pub fn Traffic.advance(edit self, plan: Plan) {
  spec before = old @riders
  claim @riders.size == before.size
  claim every i in 0..before.size { took_its_turn(before, @riders, i, plan) }
  claim every i in 0..before.size { is_within_a_step(before[i].at, @riders[i].at) }
  claim every i in 0..before.size { @riders[i].follows_from(before[i], plan) }

  for index in 0..@riders.size {
    invariant every i in index..before.size { @riders[i] == before[i] }
    invariant every i in 0..index { took_its_turn(before, @riders, i, plan) }
    invariant every i in 0..index { is_within_a_step(before[i].at, @riders[i].at) }
    invariant every i in 0..index { @riders[i].follows_from(before[i], plan) }

    spec waiting = @riders
    @nudge(index, plan)
    prove every i in 0..index { took_its_turn(before, @riders, i, plan) } by {
      prove took_its_turn(before, waiting, i, plan)
      prove had_room(before, @riders, i) == had_room(before, waiting, i)
    }

    prove if not before[index].is_parked(plan) {
      had_room(before, @riders, index) == not is_blocked(waiting, index)
    }

    prove took_its_turn(before, @riders, index, plan)
  }
}

// A claim can't call `advance`, since that edits, so it calls this.
pub fn Traffic.advanced(self, plan: Plan) -> Traffic {
  var next = copy self
  next.advance(plan)
  next
}

// A box moves exactly if it isn't parked and has room, and is otherwise held.
pub spec fn took_its_turn(before: [Rider], after: [Rider], index: Int, plan: Plan) -> Bool {
  require 0 <= index < before.size and after.size == before.size

  rider = before[index]
  must_wait = rider.is_parked(plan) or not had_room(before, after, index)
  after[index] == if must_wait { rider.held() } else { rider.moved(plan) }
}

// By a box's turn the older ones are in their new places, and the younger are still in their old.
pub spec fn had_room(before: [Rider], after: [Rider], index: Int) -> Bool {
  require 0 <= index < before.size and after.size == before.size

  (every older in 0..index { not is_in_the_way(after[older], before[index]) })
    and (every younger in index + 1..before.size {
      not is_in_the_way(before[younger], before[index])
    })
}

// It's the same box a tick later, and it hasn't left the belts.
pub spec fn Rider.follows_from(self, before: Rider, plan: Plan) -> Bool {
  @parcel.number == before.parcel.number
    and @carries(before.parcel, device_reached(plan, @at))
    and if before.is_on_a_belt(plan) { @is_on_a_belt(plan) }
}

pub spec fn is_within_a_step(a: Spot, b: Spot) -> Bool {
  (a.x - b.x).abs() + (a.y - b.y).abs() <= 1
}

// No box passes through another. Of any two, one is clear to the west or the north of the other,
// and a tick later it's still on that side, with a gap between them.
pub proof fn boxes_never_pass_through(a: Spot, b: Spot, a_next: Spot, b_next: Spot) {
  require are_apart(a, b) and is_within_a_step(a, a_next) and is_within_a_step(b, b_next)
  claim stays_before(a.x, b.x, a_next.x, b_next.x)
    or stays_before(b.x, a.x, b_next.x, a_next.x)
    or stays_before(a.y, b.y, a_next.y, b_next.y)
    or stays_before(b.y, a.y, b_next.y, a_next.y)
}

pub spec fn stays_before(a: Int, b: Int, a_next: Int, b_next: Int) -> Bool {
  a + box_steps < b and a_next + box_steps < b_next
}

// A box only ever waits for one that's heading for the same tile, or is leaving that tile. So a
// ring of boxes that all wait for each other needs a box for each tile of its loop.
pub proof fn a_wait_reaches_one_tile(
  rider: Rider,
  from: Cell,
  other: Rider,
  other_from: Cell,
  plan: Plan,
) {
  require rider.is_leaving(from, plan) and other.is_leaving(other_from, plan)
  require are_apart(rider.at, other.at) and is_in_the_way(other, rider)

  spec (column, row) = (from.column + rider.heading.dx, from.row + rider.heading.dy)
  claim (other_from.column == column and other_from.row == row)
    or (other_from.column + other.heading.dx == column and other_from.row + other.heading.dy == row)
}
