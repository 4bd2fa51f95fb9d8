// The depot's noises, each of which is a note or two from an oscillator.
import browser
import icons { Icon }
import storage

import ./rules/journey { Event, Journey }

live muting = storage.slot("muted", false)
pub live is_muted = @muting.value

// A browser allows sound only after a click or a key press, so this is made for the first note.
var audio: AudioContext? = none

pub fn toggle() { @muting.set(not @is_muted) }

pub view MuteButton() {
  <button class="ghost icon" aria-label="Mute" aria-pressed={@is_muted} on.click={toggle()}>
    <Icon name={if @is_muted { icons.volume_x } else { icons.volume_2 }}/>
  </button>
}

pub fn play_flip() { note(:square, 520.0, 300.0, 0.04, volume: 0.04) }

pub fn play_horn() {
  for pitch in [196.0, 247.0] { note(:sawtooth, pitch, pitch, 0.7, volume: 0.05) }
}

// Plays the sound of whatever happened to a box in this tick.
pub fn play_news(journey: Journey, tick: Int) {
  for milestone in journey.news(tick) { play_event(milestone.event) }
}

fn play_event(event: Event) {
  match event {
    :entered => note(:sine, 260.0, 390.0, 0.12)
    :tumbled => note(:triangle, 170.0, 50.0, 0.2, volume: 0.35)
    :smashed => for index, pitch in [2900.0, 2100.0, 3500.0, 1700.0, 2600.0] {
      note(:triangle, pitch, pitch * 0.9, 0.18, delay: F64(index) * 0.04)
    }
    :turned(_) => note(:triangle, 330.0, 220.0, 0.08, volume: 0.15)
    :scanned(_) => note(:sine, 1760.0, 1760.0, 0.2)
    :unread => note(:square, 150.0, 140.0, 0.2, volume: 0.04)
    :ended(:loaded) => {
      note(:sine, 784.0, 784.0, 0.15)
      note(:sine, 1175.0, 1175.0, 0.35, delay: 0.1)
    }
    :ended(:smashed) => {}
    :ended(_) => note(:sawtooth, 260.0, 90.0, 0.5, volume: 0.06)
  }
}

// Plays a note that slides from one pitch to another as it fades.
fn note(
  wave: OscillatorType,
  from: F64,
  to: F64,
  seconds: F64,
  volume: F64 = 0.08,
  delay: F64 = 0.0,
) {
  if @is_muted { return }
  if @audio is none and window.supports("AudioContext") { @audio = AudioContext() }
  context = @audio else return
  start = context.current_time + delay
  tone = OscillatorNode(context, type: wave)
  tone.frequency.set_value_at_time(from, start)
  tone.frequency.exponential_ramp_to_value_at_time(to, start + seconds)
  fader = GainNode(context)
  fader.gain.set_value_at_time(volume, start)
  fader.gain.exponential_ramp_to_value_at_time(0.001, start + seconds)
  tone.connect(fader)
  fader.connect(context.destination)
  tone.start(start)
  tone.stop(start + seconds)
}
