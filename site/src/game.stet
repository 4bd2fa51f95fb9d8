// Which screen is showing, and the depot that's on its canvas.
import ./collection
import ./playback
import ./rules/absurdity { most_absurd }
import ./rules/autopilot
import ./rules/best { Best }
import ./rules/choice { Choice }
import ./rules/deal { deal_count }
import ./rules/depot { Depot }
import ./rules/replay { Replay }
import ./rules/score { score_of }
import ./rules/shifts { first_day }
import ./rules/timetable { ticks_per_second }
import ./sounds
import ./ticker
import ./watching

pub type Screen =
  // A depot that fails the check is only shown as a floor, and never becomes `depot`.
  | menu(is_playable: Bool)
  | building
  | playing
  // The shift that the report is about, and the journey from it that's being shown.
  | report(finished: Depot, replay: Replay)

// The trucks get this long to drive off before the next screen.
const farewell_ticks = 3 * ticks_per_second

pub var screen = Screen.menu(true)
pub var choice = Choice.shift(first_day)

// The autopilot runs this beside the menu, and a replay runs it beside the report.
pub var depot = Depot(first_day, 0)

pub fn show_menu(chosen: Choice) { open(:menu(true), chosen) }

pub fn start(chosen: Choice) { open(:playing, chosen) }

pub fn show_builder() { @screen = :building }

fn open(take wanted: Screen, chosen: Choice) {
  if chosen.playable() is some(shift) {
    @depot = Depot(shift, Random.below(deal_count))
    @screen = wanted
  } else {
    @screen = :menu(false)
  }

  @choice = chosen
  ticker.set_paused(false)
  watching.forget_pick()
}

// The depot that's chosen on the menu can be deleted, or be changed in another tab.
task follow_collection {
  run while @screen is :menu(_)
  restart on collection.depots

  :kept(id, design) = @choice else return
  kept = collection.depots.get(id) else return show_menu(:shift(first_day))
  if kept.design != design { show_menu(:kept(id, kept.design)) }
}

pub fn flip(number: Int) {
  if @screen is :playing and @depot.flip(number) { sounds.play_flip() }
}

// These two are for playback.stet, which chooses a replay and moves the depot through it.
pub fn change_depot(change: fn(edit Depot)) { change(edit @depot) }

pub fn change_replay(take chosen: Replay) {
  if edit @screen is :report(_, replay) { replay = chosen }
}

fn have_trucks_left() -> Bool { @depot.ended_at == @depot.tick - farewell_ticks }

pub fn tick_demonstration() {
  claim never uses Storage.set

  autopilot.steer(edit @depot)
  @depot.advance()
  if have_trucks_left() { show_menu(@choice) }
}

pub fn tick_shift() {
  @depot.advance()
  for journey in @depot.journeys { sounds.play_news(journey, @depot.tick) }
  if @depot.shift.visits.any(it => it.leaves * ticks_per_second == @depot.tick) {
    sounds.play_horn()
  }

  if @depot.ended_at == @depot.tick { save_result() }
  if have_trucks_left() { show_report() }
}

fn save_result() {
  score = score_of(@depot)
  collection.enter(@choice, Best { stars: score.stars, points: score.points })
}

fn show_report() {
  finished = copy @depot
  replay = playback.begin(finished, most_absurd(finished.journeys) + 1)
  @screen = :report(finished, replay)
}
