// Flips a diverter that's tapped while another finger is down, since a browser sends no click for
// that. It listens to touches, because pointer events stop as soon as any finger starts to scroll.
import browser
import vectors { vec2 }

import ./game
import ./picture/camera { Pixel }

// A finger that moves more pixels than this is sliding, and not tapping.
const most_wobble = 16.0

data Tap { diverter: Int, start: Pixel }

// The taps that are under way, by the browser's number for each finger.
var taps = Map<Int, Tap>()

// Whether there have been two fingers down at once, since there were none.
var is_crowded = false

// Call this as the stage is mounted.
pub fn listen() {
  document.on_touchstart(event => land(event))
  document.on_touchmove(event => slide(event))
  document.on_touchend(event => lift(event))
}

fn land(event: TouchEvent) {
  @is_crowded = event.touches.size > 1
  for touch in event.changed_touches {
    // A touch that was interrupted never lifted, and its number is used again.
    _ = @taps.swap_remove(touch.identifier)
    diverter = diverter_under(touch) else continue
    @taps[touch.identifier] = Tap { diverter, start: place_of(touch) }
  }
}

fn slide(event: TouchEvent) {
  for touch in event.changed_touches {
    if @taps.get(touch.identifier) is some(tap)
        and (place_of(touch) - tap.start).length() > most_wobble {
      _ = @taps.swap_remove(touch.identifier)
    }
  }
}

fn lift(event: TouchEvent) {
  // While the page scrolls, the browser leaves out most moves.
  slide(event)
  for touch in event.changed_touches {
    tap = @taps.swap_remove(touch.identifier) else continue
    if not @is_crowded { continue }
    game.flip(tap.diverter)

    // A browser that did send a click would flip it again.
    if event.cancelable { event.prevent_default() }
  }
}

fn diverter_under(touch: Touch) -> Int? {
  button = try touch.target.as<Element>()?.closest(".diverter")
  button.id.strip_prefix("diverter-")?.to_int()
}

// This is on the screen, so it stays still if another finger scrolls the page.
fn place_of(touch: Touch) -> Pixel { vec2(touch.screen_x, touch.screen_y) }
