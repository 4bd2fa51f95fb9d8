import crc

import ./deal { deal_count }
import ./helpers { played_perfectly }
import ./shifts { shifts }
import ./timetable { seconds_until }

test "every deal of every shift can be won, with ten seconds to spare for each box" {
  set_time_limit(5m)
  shift = shifts[each(0..6)]
  for seed in 0..deal_count {
    depot = played_perfectly(shift, seed)
    for journey in depot.journeys {
      expect journey.fate() == :loaded
      truck = journey.parcel.known_truck() else panic("it was loaded")
      end = journey.milestones.last() else panic("it was loaded")
      expect seconds_until(depot.visit_of(truck).leaves, end.tick) >= 10
    }
  }
}

test "the six shifts' demonstrations make the flips that they always have" {
  flips = shifts.flat_map(shift => played_perfectly(shift, 0).flips)
  expect crc.crc32(0, flips.map(it => "{it.tick} {it.number}").join(",")) == 97000652
}
