// Plays a journey again beside the report, and moves to any moment of it.
import ./game
import ./rules/depot { Depot }
import ./rules/replay { Replay, replay_of }
import ./sounds
import ./ticker

// The report's rows read this, so that choosing a box doesn't build their whole table again.
pub live box_number: Int? = if game.screen is :report(_, replay) {
  replay.journey.parcel.number
} else {
  none
}

// Starts a box's journey playing, and returns its replay for the report to hold.
pub fn begin(finished: Depot, number: Int) -> Replay {
  claim sounds.note never called
  claim never uses Storage.set

  replay = replay_of(finished, number) else panic("only a box that came in is replayed")
  play_from_start(replay)
  replay
}

// Plays a box's journey from the start, in place of the one that's showing.
pub fn choose_box(number: Int) {
  claim sounds.note never called
  claim never uses Storage.set

  :report(finished, showing) = game.screen else return
  if number == showing.journey.parcel.number { return play_from_start(showing) }
  game.change_replay(begin(finished, number))
}

pub fn play_from_start(replay: Replay) {
  claim sounds.note never called
  claim never uses Storage.set

  game.change_depot(depot => depot = replay.opening)
  ticker.set_paused(false)
}

// Goes to a moment of the replay, which stays paused or playing.
pub fn seek(replay: Replay, tick: Int) {
  claim sounds.note never called
  claim never uses Storage.set

  game.change_depot(depot => depot = replay.depot_at(tick))
}

// Keeps the replay from running out from under the pointer that's dragging it.
pub action hold() {
  skip if running

  await Window.wait_for(["pointerup", "pointercancel", "blur"])
}

pub fn tick_replay(replay: Replay) {
  claim never uses Storage.set

  if game.depot.tick >= replay.last_tick { return }
  game.change_depot(depot => replay.advance(edit depot))
  sounds.play_news(game.depot.journeys[replay.journey.parcel.number - 1], game.depot.tick)
}
