// A shift in progress.
import ./deal { deal, is_fresh }
import ./journey { Journey }
import ./parcel { Truck }
import ./plan { Plan }
import ./shifts { Shift, Visit }
import ./timetable { Fate, fate_in_bay, presence, ticks_per_second }
import ./traffic { Rider, Traffic, are_apart, device_centered_on, device_reached }

// The intake waits while this many boxes are on the belts. That's too few to fill the smallest
// loop, which would lock it solid.
pub const most_on_belts = 6

// How long a smashed box blocks its belt before it's swept up.
pub const sweeping_ticks = 5 * ticks_per_second

pub data Flip { tick: Int, number: Int }

pub type Depot {
  // The shift, the seed and the flips decide everything else, which is how a replay works.
  pub readonly shift: Shift,
  pub readonly seed: Int,
  pub readonly flips: List<Flip> = [],
  pub readonly plan: Plan,
  pub readonly traffic: Traffic,
  // One for each of the shift's parcels, in order of their numbers.
  pub readonly journeys: List<Journey>,
  pub readonly tick: Int = 0,
  pub readonly ended_at: Int? = none,
  entered_count: Int = 0,
  next_entry_at: Int = 0,
}
  // Each of the shift's boxes has a journey, and they come in by their numbers, as they were dealt.
  claim @journeys.size == @shift.labels.size and 0 <= @entered_count <= @journeys.size
  claim every i, journey in @journeys { journey.parcel.number == i + 1 }
  claim every i, journey in @journeys { journey.milestones.is_empty() == (i >= @entered_count) }
  claim every i in @entered_count..@journeys.size { is_fresh(@journeys[i].parcel, i + 1) }
  // A box is on the belts exactly while its journey is under way, so none vanishes or comes back.
  claim every rider in @traffic.riders {
    1 <= rider.parcel.number <= @entered_count
      and @journeys[rider.parcel.number - 1].is_under_way()
      and @journeys[rider.parcel.number - 1].parcel == rider.parcel
  }
  claim every i, journey in @journeys {
    if journey.is_under_way() {
      any rider in @traffic.riders { rider.parcel.number == i + 1 }
    }
  }
  // None is there twice, and the oldest is first.
  claim are_in_order(@traffic.riders)
  claim every rider in @traffic.riders { rider.is_on_a_belt(@plan) }
  claim @traffic.riders.size <= 6
  // No truck ever holds a box that's unread or in pieces.
  claim every journey in @journeys {
    if journey.ending() == :loaded {
      journey.parcel.is_scanned and not journey.parcel.is_smashed()
    }
  }

pub spec fn are_in_order(riders: [Rider]) -> Bool {
  every j in 0..riders.size {
    every i in 0..j { riders[i].parcel.number < riders[j].parcel.number }
  }
}

pub fn Depot.new(shift: Shift, seed: Int) -> Depot {
  claim result.shift == shift and result.seed == seed and result.flips.is_empty()
  claim result.tick == 0 and result.ended_at is none and result.entered_count == 0

  journeys = deal(shift, seed).map(parcel => Journey { parcel })
  Depot { shift, seed, plan: Plan(shift.sketch), traffic: Traffic(), journeys }
}

pub fn Depot.flip(edit self, number: Int) -> Bool {
  spec before = old self
  claim result == (before.ended_at is none and before.plan.cell_of(:diverter(number)) is not none)
  claim if result { @plan.is_flip_of(before.plan, number) } else { identical(self, before) }
  claim if result { @flips == before.flips + [Flip { tick: @tick, number }] }

  // It leaves every box, journey and device as it was, and the clock too.
  claim identical(self, Depot { ..before, plan: @plan, flips: @flips })
  claim @plan.has_same_layout(before.plan)

  if @ended_at is not none or not @plan.flip(number) { return false }
  @flips.push(Flip { tick: @tick, number })
  true
}

// Once the shift has ended only the clock goes on, so that the trucks can be seen to drive away.
pub fn Depot.advance(edit self) {
  spec before = old self
  spec is_running = before.ended_at is none
  spec moved = before.traffic.advanced(before.plan).riders
  claim @tick == before.tick + 1 and @has_setup_of(before)
  claim if not is_running { identical(self, Depot { ..before, tick: @tick }) }

  // Each box is moved or held once, and then leaves the belts if it's due to.
  claim if is_running {
    every rider in moved { @has_ruled_on(rider) }
  }

  // The rest stay on the belts as they are, and at most one joins them.
  claim if is_running {
    @has_run_intake(before, staying(moved, @plan, @shift.visits, @tick))
  }

  // Nothing happens to a box that has left, or to one that's still to come.
  claim every i, was in before.journeys {
    if was.ending() is not none or i >= @entered_count { @journeys[i] == was }
  }

  claim if is_running {
    @ended_at == if @is_over() { @tick } else { none }
  }

  @tick += 1
  if @ended_at is not none { return }
  @move_boxes()
  @remove_finished_boxes()
  @admit_next_box()
  if @is_out_of_boxes() or @is_out_of_trucks() { @ended_at = @tick }
}

pub spec fn Depot.has_setup_of(self, before: Depot) -> Bool {
  @shift == before.shift
    and @seed == before.seed
    and @flips == before.flips
    and identical(@plan, before.plan)
}

// Nothing has changed but the boxes that were on the belts, and their journeys.
spec fn Depot.only_riders_differ(self, before: Depot) -> Bool {
  @has_setup_of(before)
    and (@tick, @ended_at) == (before.tick, before.ended_at)
    and (@entered_count, @next_entry_at) == (before.entered_count, before.next_entry_at)
    and every i, was in before.journeys { was.is_under_way() or @journeys[i] == was }
}

// The box's journey has its parcel as it is now, and the ending that it's due, if any.
pub spec fn Depot.has_ruled_on(self, rider: Rider) -> Bool {
  @journeys.get(rider.parcel.number - 1) is some(journey)
    and journey.parcel == rider.parcel
    and journey.ending() == ruling(rider, @plan, @shift.visits, @tick)
}

pub spec fn staying(riders: [Rider], plan: Plan, visits: [Visit], tick: Int) -> [Rider] {
  riders.filter(rider => ruling(rider, plan, visits, tick) is none)
}

pub spec fn Depot.is_over(self) -> Bool {
  (every journey in @journeys { journey.ending() is not none })
    or (every visit in @shift.visits { @tick >= visit.leaves * ticks_per_second })
}

fn Depot.move_boxes(edit self) {
  claim @traffic == (old @traffic).advanced(old @plan) and @only_riders_differ(old self)

  @traffic.advance(@plan)
  follow_all(edit @journeys, @traffic.riders, @plan, @tick)
}

// This isn't a method, since a depot's claims don't hold until the journeys have caught up.
fn follow_all(edit journeys: List<Journey>, riders: [Rider], plan: Plan, tick: Int) {
  proved require are_in_order(riders)
  proved require every rider in riders {
    1 <= rider.parcel.number <= journeys.size
      and journeys[rider.parcel.number - 1].is_under_way()
      and rider.carries(journeys[rider.parcel.number - 1].parcel, device_reached(plan, rider.at))
  }

  spec before = old journeys
  claim journeys.size == before.size
  claim every i, was in before {
    if was.is_under_way() { journeys[i].is_under_way() } else { journeys[i] == was }
  }

  claim every rider in riders { journeys[rider.parcel.number - 1].parcel == rider.parcel }

  for index, rider in riders {
    invariant every i, was in before {
      if was.is_under_way() { journeys[i].is_under_way() } else { journeys[i] == was }
    }

    invariant every i in 0..index {
      journeys[riders[i].parcel.number - 1].parcel == riders[i].parcel
    }

    invariant every i in index..riders.size {
      journeys[riders[i].parcel.number - 1] == before[riders[i].parcel.number - 1]
    }

    journeys[rider.parcel.number - 1].follow(rider, device_reached(plan, rider.at), tick)
  }
}

fn Depot.remove_finished_boxes(edit self) {
  spec before = old self
  spec riders = before.traffic.riders
  claim @traffic.riders == staying(riders, before.plan, before.shift.visits, before.tick)
  claim every rider in riders { @has_ruled_on(rider) }
  claim @only_riders_differ(before)

  for index in reverse 0..@traffic.riders.size {
    // The boxes from `index` on have had their rulings, and those before it are untouched.
    invariant every i in index..riders.size { @has_ruled_on(riders[i]) }
    invariant @traffic.riders
      == riders[..index] + staying(riders[index..], before.plan, before.shift.visits, before.tick)

    prove @traffic.riders[index] == riders[index]
    if @fate_of(@traffic.riders[index]) is some(fate) { @remove_box(index, fate) }
  }
}

fn Depot.remove_box(edit self, index: Int, fate: Fate) {
  require 0 <= index < @traffic.riders.size
  proved require fate == ruling(@traffic.riders[index], @plan, @shift.visits, @tick)
  spec before = old self
  spec place = before.traffic.riders[index].parcel.number - 1
  claim @traffic.riders == before.traffic.riders.without(index) and @only_riders_differ(before)
  claim @journeys[place].ending() == fate
    and @journeys[place].parcel == before.journeys[place].parcel
  claim every i, was in before.journeys { i == place or @journeys[i] == was }

  (number, at) = (@traffic.riders[index].parcel.number, @traffic.riders[index].at)
  @journeys[number - 1].note(:ended(fate), at, @tick)
  @traffic.remove(index)
}

// What becomes of a box at this tick. It's none if the box stays on the belts.
pub spec fn ruling(rider: Rider, plan: Plan, visits: [Visit], tick: Int) -> Fate? {
  opaque

  if rider.parcel.is_smashed() {
    return if rider.still_for < 5 * ticks_per_second { none } else { :smashed }
  }

  some(:bay(truck)) = device_centered_on(plan, rider.at) else return none
  visit = try visits.first_where(it => it.truck == truck)
  if not rider.parcel.is_scanned { return :unscanned }
  if rider.parcel.known_truck() != truck { return :wrong_truck }
  if tick >= visit.leaves * ticks_per_second { return :missed }
  if tick < visit.arrives * ticks_per_second { none } else { :loaded }
}

fn Depot.fate_of(self, rider: Rider) -> Fate? {
  claim result == ruling(rider, @plan, @shift.visits, @tick)

  // Nothing goes on a truck in pieces, unread, or from anywhere but that truck's own bay.
  claim if result == :loaded {
    not rider.parcel.is_smashed()
      and rider.parcel.known_truck() is some(truck)
      and device_reached(@plan, rider.at) == some(:bay(truck))
  }

  if rider.parcel.is_smashed() {
    return if rider.still_for >= sweeping_ticks { :smashed } else { none }
  }

  some(:bay(truck)) = device_reached(@plan, rider.at) else return none
  fate_in_bay(rider.parcel, @visit_of(truck), @tick)
}

// Whether a box comes in at this tick, while these others are on the belts.
pub spec fn Depot.intake_sends(self, others: [Rider], tick: Int) -> Bool {
  @entered_count < @shift.labels.size
    and (others.size == 0 or (others.size < 6 and tick >= @next_entry_at))
    and @plan.cell_of(:intake) is some(intake)
    and every other in others { are_apart(other.at, intake.center()) }
}

// If the intake sends one, the next box that was dealt has joined the others, and the wait for the
// one after it has begun.
pub spec fn Depot.has_run_intake(self, before: Depot, others: [Rider]) -> Bool {
  if not before.intake_sends(others, @tick) {
    return @traffic.riders == others
      and (@entered_count, @next_entry_at) == (before.entered_count, before.next_entry_at)
  }

  before.journeys.get(before.entered_count) is some(next)
    and @plan.cell_of(:intake) is some(intake)
    and @traffic.riders
      == others + [Rider { parcel: next.parcel, at: intake.center(), heading: :east }]
    and @entered_count == before.entered_count + 1
    and @next_entry_at == @tick + @shift.seconds_between_boxes * ticks_per_second
}

// The next box comes early if the belts are empty, so that nobody waits with nothing to do.
fn Depot.admit_next_box(edit self) {
  spec before = old self
  claim @has_run_intake(before, before.traffic.riders)
  claim @has_setup_of(before) and (@tick, @ended_at) == (before.tick, before.ended_at)
  claim every i, was in before.journeys {
    if i < before.entered_count or i >= @entered_count { @journeys[i] == was }
  }

  is_due = @tick >= @next_entry_at or @traffic.riders.is_empty()
  if not is_due or @boxes_to_come() == 0 or @traffic.riders.size >= most_on_belts { return }
  at = (@plan.cell_of(:intake) else panic("the plan has no intake")).center()
  if @traffic.admit(Rider { parcel: @journeys[@entered_count].parcel, at, heading: :east }) {
    @journeys[@entered_count].note(:entered, at, @tick)
    @entered_count += 1
    @next_entry_at = @tick + @shift.seconds_between_boxes * ticks_per_second
  }
}

fn Depot.is_out_of_boxes(self) -> Bool {
  claim result == every journey in @journeys { journey.ending() is not none }

  @boxes_to_come() == 0 and @traffic.riders.is_empty()
}

fn Depot.is_out_of_trucks(self) -> Bool {
  claim result == every visit in @shift.visits { @tick >= visit.leaves * ticks_per_second }

  @shift.visits.all(it => presence(it, @tick) == :gone)
}

pub fn Depot.boxes_to_come(self) -> Int { @journeys.size - @entered_count }

pub fn Depot.visit_of(self, truck: Truck) -> Visit {
  @shift.visits.first_where(it => it.truck == truck) else panic("a bay has no truck")
}

pub fn Depot.rider(self, number: Int) -> Rider? {
  @traffic.riders.first_where(it => it.parcel.number == number)
}
