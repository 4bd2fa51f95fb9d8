// The first screen, where a shift is chosen while the autopilot demonstrates it.
import icons { Icon }

import ./game
import ./help
import ./rules/shifts { shifts }
import ./stars { Stars }

pub view Menu() {
  <section class="side-panel" aria-label="Menu">
    <hgroup>
      <h1>
        <span aria-hidden="true"><Icon name={icons.arrow_up_from_line}/></span>"Label Side Up"
      </h1>
      <p>
        "The scanners only look down. Tumble and turn each box until its label is on top, then get it to its truck in time."
      </p>
    </hgroup>
    <div class="shifts" role="group" aria-label="Shifts">
      for shift in shifts {
        <button
          class="plain"
          aria-label={shift.name}
          aria-pressed={shift.number == game.depot.shift.number}
          on.click={game.show_menu(shift)}
        >
          <b>{shift.number}</b>
          <span>{shift.name}</span>
          best = game.records.best_in(shift.number)
          <small>{best?.points.with_commas() else ""}</small>
          <Stars count={best?.stars else 0}/>
        </button>
      }
    </div>
    <p class="briefing">{game.depot.shift.briefing}</p>
    <div class="actions">
      <button class="primary" autofocus on.click={game.start(game.depot.shift)}>
        "Start shift"
      </button>
      <button on.click={help.open()}>"How to play"</button>
    </div>
    <p class="muted">
      "Click a yellow diverter to flip it, or press its number. A white arrow sticks out of the side that a box's label is on."
    </p>
  </section>
}
