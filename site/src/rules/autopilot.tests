import ./deal { deal_count }
import ./helpers { played_perfectly }
import ./shifts { shifts }
import ./timetable { seconds_until }

test "every deal of every shift can be won, with ten seconds to spare for each box" {
  set_time_limit(5m)
  shift = shifts[each(0..6)]
  for seed in 0..deal_count {
    depot = played_perfectly(shift, seed)
    for journey in depot.journeys {
      expect journey.fate() == :loaded
      truck = journey.parcel.known_truck() else panic("it was loaded")
      end = journey.milestones.last() else panic("it was loaded")
      expect seconds_until(depot.visit_of(truck).leaves, end.tick) >= 10
    }
  }
}
