// Turns the time that passes into ticks, unless the game is paused.
import ./game
import ./playback
import ./rules/timetable { ticks_per_second }

pub table Speed | label: Str | factor: F64 {
  slow          | "½×"       | 0.5
  normal        | "1×"       | 1.0
  fast          | "2×"       | 2.0
}

pub var is_paused = false
pub var speed = Speed.normal

// The part of a tick that was left over from the last frame.
var spare_ticks = 0.0

pub fn set_paused(wanted: Bool) { @is_paused = wanted }

pub fn set_speed(wanted: Speed) { @speed = wanted }

task pause_when_away {
  run while game.screen is :playing

  loop {
    await Window.wait_for(["blur"])
    @is_paused = true
  }
}

pub fn pass_time(seconds: F64) {
  if @is_paused or playback.hold.running { return }
  @spare_ticks += seconds * pace() * F64(ticks_per_second)
  while @spare_ticks >= 1.0 {
    @spare_ticks -= 1.0
    match game.screen {
      :menu(_) => game.tick_demonstration()
      :building => {}
      :playing => game.tick_shift()
      :report(_, replay) => playback.tick_replay(replay)
    }
  }
}

fn pace() -> F64 {
  match game.screen {
    :menu(_) | :building => 1.0
    :playing => @speed.factor
    :report(_, replay) => replay.speed_at(game.depot.tick)
  }
}
