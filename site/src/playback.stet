// Plays a journey again beside the report, and moves to any moment of it.
import ./game
import ./rules/depot { Depot }
import ./rules/replay { Replay, replay_of }
import ./sounds
import ./ticker

// Shows the report on a shift, with one of its journeys playing from the start.
pub fn play_box(finished: Depot, number: Int) {
  claim sounds.note never called
  claim never uses Storage.set

  replay = replay_of(finished, number) else panic("only a box that came in is replayed")
  play_from_start(replay)
  game.show_report(finished, replay)
}

pub fn play_from_start(replay: Replay) {
  claim sounds.note never called
  claim never uses Storage.set

  seek(replay, replay.opening.tick)
  ticker.set_paused(false)
}

// Goes to a moment of the replay, which stays paused or playing.
pub fn seek(replay: Replay, tick: Int) {
  claim sounds.note never called
  claim never uses Storage.set

  game.change_depot(depot => depot = replay.depot_at(tick))
}

// Keeps the replay from running out from under the pointer that's dragging it.
pub action hold() {
  skip if running

  await Window.wait_for(["pointerup", "pointercancel", "blur"])
}

pub fn tick_replay(replay: Replay) {
  claim never uses Storage.set

  if game.depot.tick >= replay.last_tick { return }
  game.change_depot(depot => replay.advance(edit depot))
  sounds.play_news(game.depot.journeys[replay.journey.parcel.number - 1], game.depot.tick)
}
