// Whether the page can be used on screens of many sizes.
import test_tabs { BrowserTab, css, wait }
import vectors { vec2 }

import ./helpers {
  canvas, expect_apart_inside, finish_lazily, open_game, overview_of, resize, screens,
  sideways_phones, start_shift, window_of,
}
import ./picture/building { landmarks }
import ./picture/camera { fitting, point }
import ./rules/plan { Plan }
import ./rules/shifts { peak_season, shifts }

with test_tabs

// From the southwest corner of the floor to the nose of truck A, both of which have to be painted.
fn width_of_peak_season(tab: BrowserTab) -> F64 {
  camera = overview_of(tab, peak_season)
  (west, east) = (camera.project(point(-0.5, 8.0, -0.3)), camera.project(point(18.45, 1.5, 0.3)))
  for end in [west, east] { expect tab.color_at(canvas, end.x, end.y).a > 128 }
  east.x - west.x
}

test "on a phone that's on its side, the depot has the room" {
  set_time_limit(3m)
  (width, height, least) = each((667, 331, 430.0), (568, 320, 360.0))
  tab = start_shift("Peak season")
  resize(tab, width, height)
  expect width_of_peak_season(tab) >= least
}

// `parts` are looked into as well as the page, since one that scrolls hides what it cuts off.
fn expect_to_fit_every_screen(tab: BrowserTab, parts: [Str]) {
  for (width, height) in screens[..] + [(360, 640)] {
    resize(tab, width, height)
    expect not tab.overflows_horizontally(css("html"))
    for part in parts { expect not tab.overflows_horizontally(css(part)) }
  }
}

test "the menu, a shift and its report fit the width of every screen" {
  set_time_limit(5m)
  tab = open_game()
  expect_to_fit_every_screen(tab, [".side-panel"])
  tab.click("Running late")
  tab.click("Start shift")
  expect_to_fit_every_screen(tab, ["header", "footer", ".departures li"])
  tab.click("Pause")
  expect_to_fit_every_screen(tab, ["header", ".pause", ".paused"])
  tab.click("Quit")
  tab.click("First day")
  tab.click("Start shift")
  finish_lazily(tab)
  expect_to_fit_every_screen(tab, [".side-panel", ".subtitles", ".manifest", ".manifest div"])
}

test "the instructions open at their top, and fit, on every screen" {
  set_time_limit(3m)
  is_in_a_shift = each(false, true)
  tab = if is_in_a_shift { start_shift("First day") } else { open_game() }
  for (width, height) in screens {
    resize(tab, width, height)
    if is_in_a_shift { tab.click("How to play") } else { tab.press("?") }
    wait(500ms)
    expect tab.bounding_box(css("dialog h2")).y > tab.bounding_box(css("dialog")).y
    expect not tab.overflows_horizontally(css("dialog"))
    tab.press("escape")
  }
}

// The height that the bars take when they're above and below the depot. The depot is never to be
// smaller than it would be between them.
fn height_of_bars(width: Int, height: Int) -> F64 {
  if width <= 320 { return 239.0 }
  if width <= 672 { return 199.0 }
  if width <= 896 or height <= 480 { 96.0 } else { 128.0 }
}

// Windows on each side of the shapes at which the layout changes.
const borderline_windows = [
  (479, 319), (480, 320), (672, 448), (672, 449), (673, 358), (673, 359), (700, 480), (900, 480),
  (900, 481),
]

test "no shift's depot is smaller than it would be between two bars, on any screen" {
  set_time_limit(3m)
  tab = start_shift("Peak season")
  for (width, height) in screens[..] + sideways_phones + borderline_windows {
    resize(tab, width, height)
    between_bars = vec2(F64(width), F64(height) - height_of_bars(width, height))
    for shift in shifts {
      least = fitting(landmarks(Plan(shift.sketch)), between_bars).scale
      expect overview_of(tab, shift).scale >= least
    }
  }
}

const dashboard_parts =
  ".figures div, .controls button, .watched p, .departures li, .stage, .paused"

fn expect_all_in_view(tab: BrowserTab, width: Int, height: Int) {
  parts = tab.bounding_boxes(css(dashboard_parts))
  expect parts.size >= 4 + 6 + 2 + 2 + 1
  expect_apart_inside(parts, window_of(width, height))
  expect not tab.overflows_horizontally(css("header, footer, .figures, .paused, .departures li"))
}

// These shifts have the longest name, and the most trucks. A touch screen gets larger buttons.
test "any phone on its side gives the depot most of its height, and keeps the rest in view" {
  set_time_limit(5m)
  tab = start_shift(each("The tumble dryer", "Peak season"), has_touch_screen: each(false, true))
  for (width, height) in sideways_phones {
    resize(tab, width, height)
    expect tab.bounding_box(canvas).height >= 0.75 * F64(height)
    for _ in 0..2 {
      expect_all_in_view(tab, width, height)
      tab.click(css(".pause"))
    }
  }
}

test "a shift's name isn't cut short on a narrow phone" {
  set_time_limit(3m)
  tab = start_shift("The tumble dryer")
  resize(tab, 320, 568)
  expect not tab.overflows_horizontally(css("h1, h1 span"))
}

test "every screen fits a phone, where a tap flips a diverter" {
  set_time_limit(3m)
  tab = open_game()
  tab.resize(375, 740)
  expect not tab.overflows_horizontally(css("html"))
  start_button = tab.bounding_box("Start shift")
  expect start_button.y + start_button.height <= 740.0
  tab.tap("Start shift")
  wait(500ms)
  tab.tap("Diverter 1, pointing east")
  tab.tap("Diverter 1, pointing north")
  expect not tab.overflows_horizontally(css("html"))
  finish_lazily(tab)
  expect not tab.overflows_horizontally(css("html"))
}
