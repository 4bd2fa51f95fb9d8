// The title, the subtitles and the controls that frame a replay.
import icons { Icon }

import ./commentary
import ./game
import ./playback
import ./rules/absurdity { most_absurd }
import ./rules/depot { Depot }
import ./rules/replay { Replay }
import ./rules/timetable { ticks_per_second }
import ./sounds { MuteButton }
import ./ticker
import ./words

pub view Cinema(finished: Depot, replay: Replay) {
  live number = replay.journey.parcel.number
  live is_winner = most_absurd(finished.journeys) == @number - 1

  <header class="billing" id="billing" tabindex="-1" autofocus>
    <p>
      if @is_winner { "The most absurd journey" } else { "Another journey" }
    </p>
    <h2>"Box {@number}: {replay.journey.parcel.contents}"</h2>
    <p>{commentary.summary(replay.journey)}</p>
  </header>
  <footer class="subtitles">
    <ProgressBar replay={replay}/>
    <p role="status">
      {commentary.remark(game.depot.journeys[@number - 1], game.depot.ended_at is not none)}
    </p>
    <div class="buttons">
      <MuteButton/>
      <button
        class="icon"
        aria-label={if ticker.is_paused { "Resume" } else { "Pause" }}
        on.click={ticker.set_paused(not ticker.is_paused)}
      >
        <Icon name={if ticker.is_paused { icons.play } else { icons.pause }}/>
      </button>
      <button on.click={playback.play_from_start(replay)}>"Watch again"</button>
    </div>
  </footer>
}

const ticks_per_arrow = 5 * ticks_per_second

view ProgressBar(replay: Replay) {
  live elapsed = game.depot.tick - replay.opening.tick
  live length = replay.last_tick - replay.opening.tick

  // Left to itself, the slider would move a single tick for an arrow key.
  fn press(event: KeyEvent) {
    if event.alt or event.ctrl or event.meta { return }
    match event.key {
      "ArrowLeft" | "ArrowDown" => playback.seek(replay, game.depot.tick - ticks_per_arrow)
      "ArrowRight" | "ArrowUp" => playback.seek(replay, game.depot.tick + ticks_per_arrow)
      "Home" => playback.seek(replay, replay.opening.tick)
      "End" => playback.seek(replay, replay.last_tick)
      else => return
    }

    event.prevent_default()
  }

  <input
    type="range"
    aria-label="Replay"
    aria-valuetext="{words.clock(@elapsed / ticks_per_second)} of {words.clock(@length / ticks_per_second)}"
    min="0"
    max={@length}
    value={@elapsed}
    on.input={playback.seek(replay, replay.opening.tick + value)}
    on.pointerdown={if event.button == 0 { playback.hold() }}
    on.keydown={press(event)}
  />
}
