// Keeps the rest of the press that opened the builder from acting on it. The builder appears under
// the pointer, with the focus on its floor.
import browser
import vectors { vec2 }

import ./picture/camera { Pixel }

// A double press's second half comes within this time, and this many pixels, of its first.
const double_press_time = 500ms
const mouse_drift = 16.0
const finger_drift = 100.0

// This is none if the latest click was made with a key.
var last_click: Pixel? = none
var is_second_half = false

// The keys that have gone down in the builder. Any other that repeats is held from before.
var fresh_keys = Set<Text>()

// Call this as the page is mounted. A handler in its markup would miss a click in a dialog.
pub fn follow_clicks() {
  document.on_click(
    event => @last_click = if event.detail > 0 { place_of(event) } else { none },
    capture: true,
  )
}

fn place_of(event: MouseEvent) -> Pixel { vec2(event.client_x, event.client_y) }

// Call this as the builder is mounted. Its listeners hear an event before any control does.
pub fn guard_builder() {
  @is_second_half = false
  @fresh_keys.clear()
  await_second_half()
  document.on_pointerdown(event => hear_press(event), capture: true)
  document.on_mousedown(event => hear_rest_of_press(event), capture: true)
  document.on_click(event => hear_rest_of_press(event), capture: true)
  document.on_keydown(event => hear_key(event), capture: true)
}

action await_second_half() {
  restart if running

  await sleep(double_press_time)
}

fn hear_press(event: browser.PointerEvent) {
  drift = if event.pointer_type == "mouse" { mouse_drift } else { finger_drift }
  @is_second_half = await_second_half.running
    and @last_click is some(first)
    and (place_of(event) - first).length() <= drift
  if @is_second_half { swallow(event) } else { await_second_half.stop() }
}

// A click that's made with a key has a `detail` of 0, and is no part of a press.
fn hear_rest_of_press(event: MouseEvent) {
  if @is_second_half and event.detail > 0 { swallow(event) }
}

fn hear_key(event: KeyboardEvent) {
  if not event.repeat { @fresh_keys.add(event.code) }
  if not @fresh_keys.has(event.code) { swallow(event) }
}

fn swallow(event: Event) {
  event.prevent_default()
  event.stop_propagation()
}
