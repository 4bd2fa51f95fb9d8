// What a shift's work adds up to.
import ./depot { Depot }
import ./journey { Journey }
import ./timetable { seconds_until }

pub data Score { total: Int, loaded: Int, lost: Int, bonus: Int, points: Int, stars: Int }

pub fn score_of(depot: Depot) -> Score {
  total = depot.journeys.size
  loaded = depot.journeys.count(it => it.fate() == :loaded)
  lost = depot.journeys.count(it => it.fate() is not none or it.parcel.is_smashed()) - loaded
  bonus = if loaded == total { 5 * seconds_to_spare(depot) } else { 0 }
  points = depot.journeys.sum(points_for) + bonus
  Score { total, loaded, lost, bonus, points, stars: stars_for(loaded, total) }
}

pub fn points_for(journey: Journey) -> Int {
  if journey.fate() != :loaded { return 0 }
  if journey.parcel.tolerance is none { 100 } else { 150 }
}

fn seconds_to_spare(depot: Depot) -> Int {
  end = depot.ended_at else return 0
  depot.shift.visits.map(visit => seconds_until(visit.leaves, end)).max() else 0
}

// Half of the boxes earn one star, three quarters earn two, and all of them earn three.
fn stars_for(loaded: Int, total: Int) -> Int { max(0, 4 * loaded / total - 1) }
