// The bars above and below the depot during a shift.
import icons { Icon }

import ./game
import ./help
import ./rules/score { score_of }
import ./rules/shifts { Visit }
import ./rules/timetable { presence, seconds_until }
import ./rules/waiting { boxes_waiting }
import ./sounds { MuteButton }
import ./ticker { Speed }
import ./watching
import ./words

pub view TopBar() {
  live score = score_of(game.depot)

  <header>
    <h1 class.built={game.choice is not :shift(_)}>
      <small>{words.kind_of(game.choice)}</small><span>{game.depot.shift.name}</span>
    </h1>
    <dl class="figures">
      <div><dt>"Loaded"</dt><dd>"{@score.loaded} of {@score.total}"</dd></div>
      <div><dt>"Lost"</dt><dd class.bad={@score.lost > 0}>{@score.lost}</dd></div>
      <div><dt>"To come"</dt><dd>{game.depot.boxes_to_come()}</dd></div>
      <div><dt>"Points"</dt><dd>{@score.points.with_commas()}</dd></div>
    </dl>
    <div class="controls">
      <button class="ghost icon" aria-label="How to play" on.click={help.open()}>
        <Icon name={icons.circle_help}/>
      </button>
      <MuteButton/>
      <div class="segmented" role="group" aria-label="Speed">
        for speed in Speed.all {
          <button aria-pressed={ticker.speed == speed} on.click={ticker.set_speed(speed)}>
            {speed.label}
          </button>
        }
      </div>
      <button
        class="pause"
        class.primary={ticker.is_paused}
        autofocus
        on.click={ticker.set_paused(not ticker.is_paused)}
      >
        if ticker.is_paused {
          <Icon name={icons.play}/>"Resume"
        } else {
          <Icon name={icons.pause}/>"Pause"
        }
      </button>
    </div>
  </header>
  if ticker.is_paused {
    <div class="paused">
      <p role="status"><b>"Paused."</b>" Diverters still flip."</p>
      <button class="small" on.click={game.start(game.choice)}>"Restart"</button>
      <button class="small" on.click={game.show_menu(game.choice)}>"Quit"</button>
    </div>
  }
}

pub view BottomBar() {
  <footer>
    <WatchedBox/>
    <ul class="departures" aria-label="Trucks">
      for visit in game.depot.shift.visits { <Departure visit={visit}/> }
    </ul>
  </footer>
}

view WatchedBox() {
  <div class="watched">
    if watching.rider is some(rider) and watching.outlook is some(outlook) {
      <p><b>"Box {rider.parcel.number}."</b>" {words.about_box(rider)}"</p>
      <p class.good={outlook.prospect.is_good()} class.bad={outlook.prospect.is_dire()}>
        {words.about_prospect(rider, outlook.prospect)}
      </p>
    } else {
      <p>"The belts are clear."</p>
    }
  </div>
}

view Departure(visit: Visit) {
  live tick = game.depot.ended_at else game.depot.tick
  live state = presence(visit, @tick)
  live seconds_left = seconds_until(visit.leaves, @tick)

  <li class="truck-{visit.truck.name} {@state.name}">
    <b>{visit.truck.letter}</b>
    <div>
      match @state {
        :expected => {
          <small>"Arrives in"</small>
          <span>{words.clock(seconds_until(visit.arrives, @tick))}</span>
        }
        :docked => {
          <small>"Leaves in"</small>
          <span class.bad={@seconds_left <= 20}>{words.clock(@seconds_left)}</span>
        }
        :gone => <span>"Gone"</span>
      }
    </div>
    if @state != :gone { <BoxCount count={boxes_waiting(game.depot, visit.truck)}/> }
  </li>
}

// A small screen shows the picture, and leaves the words to a screen reader.
view BoxCount(count: Int) {
  <p class="count-in-words">{count.with_noun("box", "boxes")}</p>
  <p class="count-in-brief" aria-hidden="true">{count}<Icon name={icons.box}/></p>
}
