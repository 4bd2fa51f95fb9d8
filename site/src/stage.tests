import test_tabs { BrowserTab, TestColor, css, open_tab, wait }

import ./helpers { advice, canvas, overview_of, resize, start_shift }
import ./picture/building { floor_level }
import ./picture/camera { Pixel, point, point_at }
import ./rules/depot { Depot }
import ./rules/shifts { first_day, peak_season, shifts }
import ./rules/timetable { ticks_per_second }

with test_tabs

test "the depot is drawn in the middle of the canvas" {
  set_time_limit(3m)
  tab = open_tab("/")
  wait(100ms)
  area = tab.bounding_box(canvas)
  expect tab.color_at(canvas, area.width / 2.0, area.height / 2.0).a == 255
  expect tab.color_at(canvas, 2.0, 2.0).a == 0
}

// Where the canvas shows a point of the first shift's depot.
fn pixel_at(tab: BrowserTab, x: F64, y: F64, z: F64) -> Pixel {
  overview_of(tab, first_day).project(point(x, y, z))
}

fn color_at(tab: BrowserTab, x: F64, y: F64, z: F64) -> TestColor {
  at = pixel_at(tab, x, y, z)
  tab.color_at(canvas, at.x, at.y)
}

fn has_green_dot(tab: BrowserTab, column: F64, row: F64) -> Bool {
  wait(300ms)
  color = color_at(tab, column, row, 0.0)
  color.g > 200 and color.r < 100
}

test "the advice and the dotted route follow the diverters, and name the truck only after a scan" {
  set_time_limit(3m)
  tab = start_shift("First day")
  expect advice(tab) == ["Box 1. Label on top.", "On this route, the scanner will read it."]
  expect has_green_dot(tab, 7.0, 2.0) and not has_green_dot(tab, 11.0, 3.0)
  tab.click("Diverter 1, pointing east")
  expect advice(tab)[1] == "On this route, the scanner won't see its label."
  expect not has_green_dot(tab, 7.0, 2.0)
  tab.click("Diverter 1, pointing north")
  wait(5s)
  expect advice(tab)
    == ["Box 1. Needs truck A.", "It will go in circles until you flip a diverter."]
  tab.click("Diverter 2, pointing south")
  expect advice(tab)[1] == "It's on course for bay A." and has_green_dot(tab, 11.0, 3.0)
}

test "pointing at a box shows its route in place of the oldest's" {
  set_time_limit(3m)
  tab = start_shift("First day")
  wait(13500ms)
  expect advice(tab)[0] == "Box 1. Needs truck A."

  // Box 2 came in four seconds ago, so it's six tiles along.
  at = pixel_at(tab, 6.0, 2.0, 0.3)
  tab.point_at(canvas, at.x, at.y)
  expect advice(tab)[0] == "Box 2. Label at the back."
}

test "a box can be pointed at while it's on a diverter" {
  set_time_limit(3m)
  tab = start_shift("First day")
  wait(12250ms)
  expect advice(tab)[0].starts_with("Box 1.")
  tab.hover("Diverter 1, pointing east")
  expect advice(tab)[0].starts_with("Box 2.")
}

test "a box can be pointed at all the way round the depot" {
  set_time_limit(5m)
  tab = start_shift("First day")
  wait(9500ms)

  // With no flips, every deal's boxes go the same way.
  var depot = Depot(first_day, 0)
  for _ in 0..10 * ticks_per_second { depot.advance() }
  for _ in 0..36 {
    wait(500ms)
    for _ in 0..ticks_per_second / 2 { depot.advance() }
    while advice(tab)[0].starts_with("Box 2.") { tab.press("n") }
    place = point_at((depot.rider(2) else panic("it's going round")).at)
    at = pixel_at(tab, place.x, place.y, 0.3)
    tab.point_at(css(".stage"), at.x, at.y)
    expect advice(tab)[0].starts_with("Box 2.")
  }
}

// The belt's treads are dark, cardboard is orange, and only labels and their arrows are white.
fn has_white_near(tab: BrowserTab, x: F64, y: F64, z: F64) -> Bool {
  [-0.21, -0.1, 0.0, 0.1, 0.21].any(offset => color_at(tab, x + offset, y, z).b > 230)
}

test "a label is drawn on top, or has an arrow behind the box, until a drop brings it up" {
  set_time_limit(3m)
  tab = start_shift("First day")
  tab.click("Diverter 2, pointing south")
  wait(3500ms)
  expect has_white_near(tab, 6.0, 2.0, 0.625) and not has_white_near(tab, 5.2, 2.0, 0.31)
  expect not has_white_near(tab, 15.32, 3.66, 0.625)

  // Ten seconds in, box 1 is on its way to the front of the truck, and box 2 comes in backward.
  tab.click("Diverter 1, pointing east")
  wait(8s)
  expect has_white_near(tab, 15.32, 3.66, 0.625)
  expect not has_white_near(tab, 3.0, 2.0, 0.625) and has_white_near(tab, 2.2, 2.0, 0.31)
  wait(4s)
  expect has_white_near(tab, 7.0, 0.0, 0.625)
}

fn is_floor_paint(color: TestColor) -> Bool { color.r < 150 and color.r > color.b + 15 }

// A P is open below its bowl, so an upright DROP reaches further right at its top than at its foot.
// The screen has a phone's shape, and is large enough for a letter's strokes to fill whole pixels.
test "on an upright phone, the DROP by Peak season's second drop is the right way up" {
  set_time_limit(3m)
  tab = start_shift("Peak season")
  resize(tab, 1125, 2001)
  camera = overview_of(tab, peak_season)

  // The screen's rows run north, and each is further east than the one above.
  var right_ends = List<Int>()
  for row in 0..16 {
    samples = List.filled_by(40, step => {
      camera.project(point(6.85 + F64(row) * 0.03, 2.7 - F64(step) * 0.035, floor_level))
    })

    end = samples.find_last_where(at => is_floor_paint(tab.color_at(canvas, at.x, at.y)))
    if end is some(step) { right_ends.push(step) }
  }

  expect right_ends.size >= 6 and right_ends[1] >= right_ends[right_ends.size - 2] + 3
}

// The painter panics at such a word, which fails the test.
test "no word is upside down in any shift, whichever way the depot is turned" {
  set_time_limit(3m)
  shift = shifts[each(0..6)]
  tab = start_shift(shift.name)
  for (width, height) in [(375, 667), (667, 375)] {
    resize(tab, width, height)
    at = overview_of(tab, shift).project(point(3.0, 2.0, 0.0))
    expect tab.color_at(canvas, at.x, at.y).a == 255
  }
}
