// The title and the subtitles that frame a replay.
import icons { Icon }

import ./commentary
import ./game
import ./rules/absurdity { most_absurd }
import ./rules/depot { Depot }
import ./rules/replay { Replay }
import ./sounds { MuteButton }

pub view Cinema(finished: Depot, replay: Replay) {
  live number = replay.journey.parcel.number
  live is_winner = most_absurd(finished.journeys) == @number - 1

  <header class="billing" id="billing" tabindex="-1" autofocus>
    <p>
      if @is_winner { "The most absurd journey" } else { "Another journey" }
    </p>
    <h2>"Box {@number}: {replay.journey.parcel.contents}"</h2>
    <p>{commentary.summary(replay.journey)}</p>
  </header>
  <footer class="subtitles">
    <progress
      aria-label="Replay"
      value={game.depot.tick - replay.opening.tick}
      max={replay.last_tick - replay.opening.tick}
    ></progress>
    <p role="status">
      {commentary.remark(game.depot.journeys[@number - 1], game.depot.ended_at is not none)}
    </p>
    <div class="buttons">
      <MuteButton/>
      <button
        class="icon"
        aria-label={if game.is_paused { "Resume" } else { "Pause" }}
        on.click={game.set_paused(not game.is_paused)}
      >
        <Icon name={if game.is_paused { icons.play } else { icons.pause }}/>
      </button>
      <button on.click={game.replay_box(@number)}>"Watch again"</button>
    </div>
  </footer>
}
