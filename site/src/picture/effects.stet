// What's drawn over the depot to catch the eye.
import browser

import ../rules/journey { Event, Journey }
import ../rules/score { points_for }
import ../rules/timetable { in_seconds }
import ../rules/traffic { box_steps, clearance }
import ./boxes { draw_box }
import ./camera { Point, point_at, upward }
import ./painter { Painter, green, ink, paper, red }
import ./pose { eased, resting }

// A word or two floats up from the latest thing that happened to a box, and then fades.
pub fn draw_notice(painter: Painter, journey: Journey, tick: Int) {
  latest = journey.milestones.last() else return
  age = in_seconds(tick - latest.tick)
  if age > 1.6 { return }
  (words, color) = notice_for(journey, latest.event) else return
  if fading_opacity(journey, tick) is some(opacity) {
    painter.pen.global_alpha = opacity
    draw_box(painter, journey.parcel, resting(journey.parcel.orientation, point_at(latest.at)))
  }

  width = 0.35 + 0.17 * F64(words.size)
  painter.pen.global_alpha = 1.0 - eased((age - 1.2) / 0.4)
  painter.on_sign(point_at(latest.at) + upward(1.7 + 0.7 * age.sqrt()))
  painter.rectangle(-width / 2.0, -0.22, width, 0.44, color, radius: 0.1)
  painter.outline(ink, 0.035)
  painter.write(words, 0.0, 0.0, 0.29, ink)
  painter.pen.global_alpha = 1
}

// The next box in a queue takes this long to close the gap.
const fading_ticks = clearance - box_steps

// A box that's been lost at a bay fades away. This is none for any other, or once it has gone.
pub fn fading_opacity(journey: Journey, tick: Int) -> F64? {
  end = try journey.milestones.last()
  if end.event is not :ended(:wrong_truck | :unscanned | :missed) { return none }
  faded = F64(tick - end.tick) / F64(fading_ticks)
  if faded < 1.0 { 1.0 - eased(faded) } else { none }
}

fn notice_for(journey: Journey, event: Event) -> (Text, Text)? {
  match event {
    :smashed => ("Crunch!", red)
    :scanned(truck) => ("Truck {truck.letter}", green)
    :unread => ("Can't read", paper)
    :ended(:loaded) => ("+{points_for(journey)}", green)
    :ended(fate) if fate != :smashed => (fate.text, red)
    else => none
  }
}

// Dims everything but one place.
pub fn draw_spotlight(painter: Painter, place: Point) {
  painter.on_sign(place + upward(0.35))
  shade = painter.pen.create_radial_gradient(0, 0, 1.0, 0, 0, 2.2)
  shade.add_color_stop(0, "#0d102000")
  shade.add_color_stop(1, "#0d102070")
  painter.pen.fill_style = shade
  painter.pen.fill_rect(-50, -50, 100, 100)
}
