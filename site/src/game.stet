// The state of the page, and the clock that drives it.
import ./collection
import ./rules/absurdity { most_absurd }
import ./rules/autopilot
import ./rules/best { Best }
import ./rules/choice { Choice }
import ./rules/deal { deal_count }
import ./rules/depot { Depot }
import ./rules/forecast { forecast }
import ./rules/replay { Replay, replay_of }
import ./rules/score { score_of }
import ./rules/shifts { shifts }
import ./rules/timetable { ticks_per_second }
import ./sounds

pub type Phase = menu | building | playing | report

pub table Speed | label: Str | factor: F64 {
  slow          | "½×"       | 0.5
  normal        | "1×"       | 1.0
  fast          | "2×"       | 2.0
}

// The trucks get this long to drive off before the next screen.
const farewell_ticks = 3 * ticks_per_second

pub var phase = Phase.menu
pub var choice = Choice.shift(shifts[0])

// A depot that fails the check is only shown as a floor, and never becomes `depot`.
pub var is_playable = true

// The depot that's on the canvas. The autopilot runs it beside the menu, and a replay runs it
// beside the report.
pub var depot = Depot(shifts[0], 0)

// The shift that the report is about, and the journey from it that's being shown.
pub var finished: Depot? = none
pub var replay: Replay? = none

pub var is_paused = false
pub var speed = Speed.normal

// The box whose route is shown is the one that the player picked, or else the oldest that can
// still be steered.
var picked: Int? = none

pub live watched = @depot.traffic.riders.first_where(it => it.parcel.number == @picked)
  else @depot.traffic.riders.first_where(it => not it.is_parked(@depot.plan))
  else @depot.traffic.riders.first()

pub live outlook = @watched.map(rider => forecast(@depot, rider))

// The part of a tick that was left over from the last frame.
var spare_ticks = 0.0

pub fn show_menu(chosen: Choice) { open(:menu, chosen) }

pub fn start(chosen: Choice) { open(:playing, chosen) }

pub fn show_builder() { @phase = :building }

fn open(next: Phase, chosen: Choice) {
  shift = chosen.playable()
  if shift is some(playable) { @depot = Depot(playable, Random.below(deal_count)) }
  @choice = chosen
  @is_playable = shift is not none
  @phase = if @is_playable { next } else { :menu }
  @is_paused = false
  @picked = none
  @finished = none
  @replay = none
}

// The depot that's chosen on the menu can be deleted, or be changed in another tab.
task follow_collection {
  run while @phase == :menu
  restart on collection.depots

  :kept(id, design) = @choice else return
  kept = collection.depots.get(id) else return show_menu(:shift(shifts[0]))
  if kept.design != design { show_menu(:kept(id, kept.design)) }
}

fn save_result() {
  score = score_of(@depot)
  collection.enter(@choice, Best { stars: score.stars, points: score.points })
}

fn show_report() {
  @phase = :report
  @finished = @depot
  replay_box(most_absurd(@depot.journeys) + 1)
}

// Plays a box's journey from the start.
pub fn replay_box(number: Int) {
  claim sounds.note never called
  claim never uses Storage.set

  if @replay?.journey.parcel.number != number {
    played = @finished else panic("only a finished shift is replayed")
    @replay = replay_of(played, number)
  }

  @depot = @replay?.opening else panic("only a box that came in is replayed")
  @is_paused = false
}

// Goes to a moment of the replay, which stays paused or playing.
pub fn seek(tick: Int) {
  claim sounds.note never called
  claim never uses Storage.set

  @depot = @replay?.depot_at(tick) else panic("only a replay has other moments")
}

// Keeps the replay from running out from under the pointer that's dragging it.
pub action hold_replay() {
  skip if running

  await Window.wait_for(["pointerup", "pointercancel", "blur"])
}

pub fn flip(number: Int) {
  if @phase == :playing and @depot.flip(number) { sounds.play_flip() }
}

pub fn watch(number: Int) { @picked = number }

pub fn watch_next() {
  current = @watched?.parcel.number else return
  numbers = @depot.traffic.riders.map(it => it.parcel.number)
  @picked = numbers.first_where(it => it > current) else numbers.first()
}

pub fn set_paused(wanted: Bool) { @is_paused = wanted }

pub fn set_speed(wanted: Speed) { @speed = wanted }

task pause_when_away {
  run while @phase == :playing

  loop {
    await Window.wait_for(["blur"])
    @is_paused = true
  }
}

pub fn pass_time(seconds: F64) {
  if @is_paused or hold_replay.running { return }
  @spare_ticks += seconds * pace() * F64(ticks_per_second)
  while @spare_ticks >= 1.0 {
    @spare_ticks -= 1.0
    match @phase {
      :menu => tick_demonstration()
      :building => {}
      :playing => tick_shift()
      :report => tick_replay()
    }
  }
}

fn pace() -> F64 {
  if @phase == :playing { @speed.factor } else { @replay?.speed_at(@depot.tick) else 1.0 }
}

fn have_trucks_left() -> Bool { @depot.ended_at == @depot.tick - farewell_ticks }

fn tick_demonstration() {
  claim never uses Storage.set

  autopilot.steer(edit @depot)
  @depot.advance()
  if have_trucks_left() { show_menu(@choice) }
}

fn tick_shift() {
  @depot.advance()
  for journey in @depot.journeys { sounds.play_news(journey, @depot.tick) }
  if @depot.shift.visits.any(it => it.leaves * ticks_per_second == @depot.tick) {
    sounds.play_horn()
  }

  if @depot.ended_at == @depot.tick { save_result() }
  if have_trucks_left() { show_report() }
}

fn tick_replay() {
  claim never uses Storage.set

  if @replay is some(replay) and @depot.tick < replay.last_tick {
    replay.advance(edit @depot)
    sounds.play_news(@depot.journeys[replay.journey.parcel.number - 1], @depot.tick)
  }
}
