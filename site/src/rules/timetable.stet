// When the trucks come and go, and what becomes of a box that reaches a bay.
import ./parcel { Parcel }
import ./shifts { Visit }

pub const ticks_per_second = 120

pub type Presence = expected | docked | gone

pub table Fate | text: Str {
  loaded       | "Loaded"
  wrong_truck  | "Wrong truck"
  unscanned    | "Never scanned"
  missed       | "Missed its truck"
  smashed      | "Smashed"
}

pub fn presence(visit: Visit, tick: Int) -> Presence {
  claim (result == :gone) == (tick >= visit.leaves * ticks_per_second)
  claim (result == :docked)
    == (visit.arrives * ticks_per_second <= tick < visit.leaves * ticks_per_second)

  if tick >= visit.leaves * ticks_per_second { return :gone }
  if tick >= visit.arrives * ticks_per_second { :docked } else { :expected }
}

// Returns none while the box has to wait for its truck.
pub fn fate_in_bay(parcel: Parcel, visit: Visit, tick: Int) -> Fate? {
  spec is_its_truck = parcel.is_scanned and parcel.known_truck() == visit.truck
  spec is_docked = visit.arrives * ticks_per_second <= tick < visit.leaves * ticks_per_second
  claim (result == :loaded) == (is_its_truck and is_docked)

  // No box blocks a bay while it waits for a truck that would refuse it or has already gone.
  claim if result is none { is_its_truck and tick < visit.leaves * ticks_per_second }

  // It's lost for just three reasons. An unscanned box's doesn't depend on its truck.
  claim (result == :unscanned) == not parcel.is_scanned
  claim (result == :wrong_truck) == (parcel.is_scanned and not is_its_truck)
  claim (result == :missed) == (is_its_truck and tick >= visit.leaves * ticks_per_second)
  claim result != :smashed

  truck = parcel.known_truck() else return :unscanned
  if truck != visit.truck { return :wrong_truck }
  match presence(visit, tick) {
    :expected => none
    :docked => :loaded
    :gone => :missed
  }
}

// The whole seconds that are left until a time in the timetable, rounded up.
pub fn seconds_until(second: Int, tick: Int) -> Int {
  spec ticks_left = max(0, second * ticks_per_second - tick)
  claim if tick >= 0 {
    (result - 1) * ticks_per_second < ticks_left <= result * ticks_per_second
  }

  max(0, second - tick / ticks_per_second)
}

pub fn in_seconds(ticks: Int) -> F64 { F64(ticks) / F64(ticks_per_second) }
