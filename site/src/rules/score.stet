// What a shift's work adds up to.
import ./depot { Depot }
import ./journey { Journey }
import ./timetable { seconds_until }

pub data Score { total: Int, loaded: Int, lost: Int, bonus: Int, points: Int, stars: Int }

pub fn score_of(depot: Depot) -> Score {
  spec sturdy = depot.journeys.count(it => it.ending() == :loaded and it.parcel.tolerance is none)
  spec fragile =
    depot.journeys.count(it => it.ending() == :loaded and it.parcel.tolerance is not none)
  claim result.total == depot.shift.labels.size and result.loaded == sturdy + fragile
  claim result.points == 100 * sturdy + 150 * fragile + result.bonus
  claim (result.stars >= 1) == (2 * result.loaded >= result.total)
  claim (result.stars >= 2) == (4 * result.loaded >= 3 * result.total)
  claim (result.stars == 3) == (result.loaded == result.total) and 0 <= result.stars <= 3
  claim result.bonus == if result.stars == 3 { 5 * seconds_to_spare(depot) } else { 0 }

  // No box is counted as both loaded and lost.
  claim result.lost == depot.journeys.count(
    it => it.ending() != :loaded and (it.ending() is not none or it.parcel.is_smashed())
  )

  total = depot.journeys.size
  loaded = depot.journeys.count(it => it.fate() == :loaded)
  lost = depot.journeys.count(it => it.fate() is not none) - loaded
  bonus = if loaded == total { 5 * seconds_to_spare(depot) } else { 0 }
  points = depot.journeys.sum(points_for) + bonus
  Score { total, loaded, lost, bonus, points, stars: stars_for(loaded, total) }
}

pub fn points_for(journey: Journey) -> Int {
  if journey.fate() != :loaded { return 0 }
  if journey.parcel.tolerance is none { 100 } else { 150 }
}

fn seconds_to_spare(depot: Depot) -> Int {
  // It's what the last truck's clock showed when the shift ended.
  claim if depot.ended_at is some(tick) {
    every visit in depot.shift.visits { result >= seconds_until(visit.leaves, tick) }
  }

  claim result == 0
    or (depot.ended_at is some(tick)
      and any visit in depot.shift.visits { result == seconds_until(visit.leaves, tick) })

  end = depot.ended_at else return 0
  depot.shift.visits.map(visit => seconds_until(visit.leaves, end)).max() else 0
}

// Half of the boxes earn one star, three quarters earn two, and all of them earn three.
fn stars_for(loaded: Int, total: Int) -> Int { max(0, 4 * loaded / total - 1) }
