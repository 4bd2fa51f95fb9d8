// The state of the page, and the clock that drives it.
import ./rules/autopilot
import ./rules/depot { Depot }
import ./rules/shifts { shifts }
import ./rules/timetable { ticks_per_second }

pub var depot = Depot(shifts[5], 0)

// The part of a tick that was left over from the last frame.
var spare_ticks = 0.0

pub fn pass_time(seconds: F64) {
  @spare_ticks += seconds * F64(ticks_per_second)
  while @spare_ticks >= 1.0 {
    @spare_ticks -= 1.0
    autopilot.steer(edit @depot)
    @depot.advance()
  }
}
