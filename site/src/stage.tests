import test_tabs { BrowserTab, TestColor, open_tab, wait }

import ./helpers { canvas, color_in_first_day, overview_of, resize, start_shift }
import ./picture/building { floor_level }
import ./picture/camera { point }
import ./rules/shifts { peak_season, shifts }

with test_tabs

test "the depot is drawn in the middle of the canvas" {
  set_time_limit(3m)
  tab = open_tab("/")
  wait(100ms)
  area = tab.bounding_box(canvas)
  expect tab.color_at(canvas, area.width / 2.0, area.height / 2.0).a == 255
  expect tab.color_at(canvas, 2.0, 2.0).a == 0
}

// The belt's treads are dark, cardboard is orange, and only labels and their arrows are white.
fn has_white_near(tab: BrowserTab, x: F64, y: F64, z: F64) -> Bool {
  [-0.21, -0.1, 0.0, 0.1, 0.21].any(offset => color_in_first_day(tab, x + offset, y, z).b > 230)
}

test "a label is drawn on top, or has an arrow behind the box, until a drop brings it up" {
  set_time_limit(3m)
  tab = start_shift("First day")
  tab.click("Diverter 2, pointing south")
  wait(3500ms)
  expect has_white_near(tab, 6.0, 2.0, 0.625) and not has_white_near(tab, 5.2, 2.0, 0.31)
  expect not has_white_near(tab, 15.32, 3.66, 0.625)

  // Ten seconds in, box 1 is on its way to the front of the truck, and box 2 comes in backward.
  tab.click("Diverter 1, pointing east")
  wait(8s)
  expect has_white_near(tab, 15.32, 3.66, 0.625)
  expect not has_white_near(tab, 3.0, 2.0, 0.625) and has_white_near(tab, 2.2, 2.0, 0.31)
  wait(4s)
  expect has_white_near(tab, 7.0, 0.0, 0.625)
}

fn is_floor_paint(color: TestColor) -> Bool { color.r < 150 and color.r > color.b + 15 }

// A P is open below its bowl, so an upright DROP reaches further right at its top than at its foot.
// The screen has a phone's shape, and is large enough for a letter's strokes to fill whole pixels.
test "on an upright phone, the DROP by Peak season's second drop is the right way up" {
  set_time_limit(3m)
  tab = start_shift("Peak season")
  resize(tab, 1125, 2001)
  camera = overview_of(tab, peak_season)

  // The screen's rows run north, and each is further east than the one above.
  var right_ends = List<Int>()
  for row in 0..16 {
    samples = List.filled_by(40, step => {
      camera.project(point(6.85 + F64(row) * 0.03, 2.7 - F64(step) * 0.035, floor_level))
    })

    end = samples.find_last_where(at => is_floor_paint(tab.color_at(canvas, at.x, at.y)))
    if end is some(step) { right_ends.push(step) }
  }

  expect right_ends.size >= 6 and right_ends[1] >= right_ends[right_ends.size - 2] + 3
}

// The painter panics at such a word, which fails the test.
test "no word is upside down in any shift, whichever way the depot is turned" {
  set_time_limit(3m)
  shift = shifts[each(0..6)]
  tab = start_shift(shift.name)
  for (width, height) in [(375, 667), (667, 375)] {
    resize(tab, width, height)
    at = overview_of(tab, shift).project(point(3.0, 2.0, 0.0))
    expect tab.color_at(canvas, at.x, at.y).a == 255
  }
}
