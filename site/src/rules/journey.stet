// The record of all that happened to one parcel.
import ./grid { Hand, Spot, tile_steps }
import ./parcel { Device, Parcel, Truck }
import ./timetable { Fate }
import ./traffic { Rider }

// A smash follows its tumble in the same tick. A journey has ended when its box leaves the belts.
pub type Event = entered | tumbled | smashed | turned(Hand) | scanned(Truck) | unread | ended(Fate)

pub data Milestone { tick: Int, at: Spot, event: Event }

pub data Journey {
  // The parcel as it is now, or as it was when it left the belts.
  parcel: Parcel,
  milestones: List<Milestone> = [],
  steps: Int = 0,
  ticks_queuing: Int = 0,
}

// How the box left the belts. A wreck lies on them until it's swept up.
pub fn Journey.ending(self) -> Fate? {
  if @milestones.last()?.event is some(:ended(fate)) { fate } else { none }
}

// What has become of the box. A smash settles that at once, since a shift can end before the wreck
// is swept up.
pub fn Journey.fate(self) -> Fate? {
  if @parcel.is_smashed() { :smashed } else { @ending() }
}

// The box has come in, and hasn't yet left the belts.
pub spec fn Journey.is_under_way(self) -> Bool { not @milestones.is_empty() and @ending() is none }

// What happened to the box in the tick that has just passed.
pub fn Journey.news(self, tick: Int) -> [Milestone] {
  var first = @milestones.size
  while first > 0 and @milestones[first - 1].tick == tick { first -= 1 }
  @milestones[first..]
}

// A tile is a meter across.
pub fn Journey.meters(self) -> Int { @steps / tile_steps }

pub fn Journey.note(edit self, event: Event, at: Spot, tick: Int) {
  @milestones.push(Milestone { tick, at, event })
}

// Records one tick of the ride. `device` is the one whose center the box is at, if any.
pub fn Journey.follow(edit self, rider: Rider, device: Device?, tick: Int) {
  spec before = old self
  claim before.milestones.is_prefix_of(@milestones)
  claim if before.is_under_way() { @is_under_way() }

  // The record keeps up with whatever a device has done to the parcel.
  claim if rider.carries(before.parcel, device) { @parcel == rider.parcel }

  if rider.still_for > 0 {
    if not rider.parcel.is_smashed() { @ticks_queuing += 1 }
    return
  }

  @steps += 1
  if device is some(reached) and event_at(reached, @parcel, rider.parcel) is some(event) {
    @note(event, rider.at, tick)
    @parcel = rider.parcel
    if @parcel.is_smashed() { @note(:smashed, rider.at, tick) }
  }
}

fn event_at(device: Device, before: Parcel, after: Parcel) -> Event? {
  match device {
    :drop => :tumbled
    :post(hand) => :turned(hand)
    :scanner if not before.is_scanned => match after.known_truck() {
      some(truck) => :scanned(truck)
      none => :unread
    }
    else => none
  }
}
