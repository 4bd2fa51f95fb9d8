// The canvas, and the loop that keeps it up to date.
import browser
import vectors { vec2 }

import ./fingers
import ./game
import ./picture/belts { Arrows }
import ./picture/building { landmarks }
import ./picture/camera {
  Camera, Pixel, Point, along, fitting, looking_at, middle_of, point_at, upward,
}
import ./picture/effects { draw_spotlight }
import ./picture/painter { Painter }
import ./picture/scene { draw_scene }
import ./picture/signs { Frame, font_size, badge_frames, number_frame, reach_of }
import ./rules/plan { Diverter, Plan }
import ./rules/replay { Replay }
import ./rules/traffic { Rider }
import ./ticker
import ./watching

// A hidden tab gets no frames, so a longer gap than this counts as this many milliseconds.
const longest_frame = 250.0

// At life speed, the replay's camera takes this long to round a corner.
const gliding_ticks = 34.0

var size: Pixel = vec2(1280.0, 640.0)

live overview = fitting(landmarks(game.depot.plan), @size)

// Placing the badges is slow, so it reads only live values that stay the same from frame to frame.
live sketch = game.depot.shift.sketch
live opening_plan = Plan(@sketch)
live bounds = Frame { middle: @size / 2.0, size: @size }
live badges = badge_frames(@opening_plan, @overview, @bounds)

fn animate(canvas: HTMLCanvasElement) {
  pen = canvas.get_context("2d") else return
  var arrows = Arrows()
  var last_frame = await Window.next_frame()
  loop {
    now = await Window.next_frame()
    seconds = min(now - last_frame, longest_frame) / 1000.0
    last_frame = now
    ticker.pass_time(seconds)
    arrows.swing(game.depot.plan, seconds)
    pixel_ratio = window.device_pixel_ratio
    @size = match_size(canvas, pixel_ratio)
    paint(Painter { pen, camera: aim_camera(), pixel_ratio }, arrows)
  }
}

// A moment of a replay has to look the same however it was reached, so its picture depends on
// nothing from earlier frames. That's why its arrows don't swing.
fn paint(painter: Painter, arrows: Arrows) {
  if game.screen is :report(_, replay) {
    draw_scene(painter, game.depot, Arrows(), none)
    draw_spotlight(painter, recent_place(replay, 1))
  } else {
    draw_scene(painter, game.depot, arrows, watching.outlook)
  }
}

// The replayed box's average place over its last few ticks.
fn recent_place(replay: Replay, ticks: Int) -> Point {
  trail = replay.trail_until(game.depot.tick)
  recent = trail[max(0, trail.size - ticks)..]
  var total = upward(0.0)
  for spot in recent { total += point_at(spot) }
  total / F64(recent.size)
}

// In a replay, the camera moves in close and glides after the box.
fn aim_camera() -> Camera {
  :report(_, replay) = game.screen else return @overview
  if Window.matches_media("(prefers-reduced-motion: reduce)") { return @overview }
  focus = recent_place(replay, (gliding_ticks * replay.speed_at(game.depot.tick)).to_int_clamped())
  looking_at(focus + upward(0.4), 26.0, min(@size.x / 7.5, @size.y / 5.0), @size / 2.0)
}

// Gives a canvas a pixel for each of the screen's, and returns its size on the page.
pub fn match_size(canvas: HTMLCanvasElement, pixel_ratio: F64) -> Pixel {
  shown = vec2(F64(canvas.client_width), F64(canvas.client_height))
  width = (shown.x * pixel_ratio).to_int_clamped()
  height = (shown.y * pixel_ratio).to_int_clamped()
  if canvas.width != width { canvas.width = width }
  if canvas.height != height { canvas.height = height }
  shown
}

fn watch_box_at(event: PointerEvent) {
  if game.screen is not :playing { return }
  pointer = vec2(event.x, event.y)
  nearest = game.depot.traffic.riders.min_by(it => tiles_between(pointer, it)) else return
  if tiles_between(pointer, nearest) < 0.8 { watching.pick(nearest.parcel.number) }
}

fn tiles_between(pointer: Pixel, rider: Rider) -> F64 {
  @overview.tiles_between(pointer, point_at(rider.at) + upward(0.3))
}

pub view Stage() {
  // The stage hears the pointer move over the diverters' buttons too, which the canvas doesn't.
  <div class="stage" on.pointermove={watch_box_at(event)} on.mount={fingers.listen()}>
    <canvas
      role="img"
      aria-label="The depot"
      on.pointerdown={watch_box_at(event)}
      on.mount={await animate(element)}
    ></canvas>
    match game.screen {
      :report(_, _) | :building => {}
      :menu(_) => <p class="corner-note">"The autopilot is showing how it's done."</p>
      :playing => {
        for index, diverter in game.depot.plan.diverters() {
          <DiverterButton diverter={diverter} frame={@badges[index]}/>
        }
        <BoxNumber/>
      }
    }
  </div>
}

// The canvas draws the diverter, and this clear button lies over it. Its badge repeats the arrow,
// where no box can hide it.
view DiverterButton(diverter: Diverter, frame: Frame) {
  live middle = @overview.project(middle_of(diverter.cell))
  live reach = reach_of(diverter, @opening_plan, @overview)
  live onward = @overview.stretch(along(diverter.exit))

  <button
    class="plain diverter"
    id="diverter-{diverter.number}"
    aria-label="Diverter {diverter.number}, pointing {diverter.exit.name}"
    style.left="{@middle.x - @reach.x}px"
    style.top="{@middle.y - @reach.y}px"
    style.width="{@reach.x * 2.0}px"
    style.height="{@reach.y * 2.0}px"
    style.font-size="{font_size(@overview)}px"
    on.click={game.flip(diverter.number)}
  >
    <span
      style.left="{frame.corner().x - @middle.x + @reach.x}px"
      style.top="{frame.corner().y - @middle.y + @reach.y}px"
      style.width="{frame.size.x}px"
      style.height="{frame.size.y}px"
    >
      {diverter.number}
      <svg viewBox="-6 -6 12 12" style.rotate="{@onward.y.atan2(@onward.x)}rad">
        <polygon points="-6,-1.2 -0.5,-1.2 -0.5,-4 6,0 -0.5,4 -0.5,1.2 -6,1.2"/>
      </svg>
    </span>
  </button>
}

// Marks the box that the advice is about.
view BoxNumber() {
  rider = watching.rider else return
  frame = number_frame(rider, game.depot, @overview, @bounds, @badges)

  <p
    class="box-number"
    aria-hidden="true"
    style.translate="{frame.corner().x}px {frame.corner().y}px"
    style.width="{frame.size.x}px"
    style.height="{frame.size.y}px"
    style.font-size="{font_size(@overview)}px"
  >
    "Box {rider.parcel.number}"
  </p>
}
