import test_tabs { BrowserTab, becomes_true, css, open_tab, wait }
import vectors { vec2 }

import ./helpers { advice, canvas, clocks, figures, finish_lazily, open_game, start_shift }
import ./picture/building { landmarks }
import ./picture/camera { Pixel, fitting, point }
import ./rules/plan { Plan }
import ./rules/shifts { shifts }

with test_tabs

test "the depot is drawn in the middle of the canvas" {
  tab = open_tab("/")
  wait(100ms)
  area = tab.bounding_box(canvas)
  expect tab.color_at(canvas, area.width / 2.0, area.height / 2.0).a == 255
  expect tab.color_at(canvas, 2.0, 2.0).a == 0
}

test "with the truck's diverter left open, a scanned box is loaded and an unread one is lost" {
  tab = start_shift("First day")
  expect figures(tab) == ["0 of 6", "0", "5", "0"]
  tab.click("Diverter 2, pointing south")
  expect tab.is_visible("Diverter 2, pointing east")
  wait(11s)
  expect figures(tab) == ["1 of 6", "0", "4", "100"]
  wait(10s)
  expect figures(tab) == ["1 of 6", "1", "3", "100"]
}

test "the board counts down to each truck's arrival or departure, at the chosen speed" {
  tab = start_shift("Running late")
  expect tab.texts(css(".departures small")) == ["Leaves in", "Leaves in", "Arrives in"]
  expect clocks(tab) == ["2:00", "2:20", "1:10"]
  tab.click("2×")
  wait(3s)
  expect clocks(tab) == ["1:54", "2:14", "1:04"]
  tab.click("½×")
  wait(4s)
  expect clocks(tab) == ["1:52", "2:12", "1:02"]
}

test "a pause stops the clock but not the diverters, and a restart resets both" {
  tab = start_shift("First day")
  wait(2s)
  tab.click("Pause")
  tab.click("Diverter 1, pointing east")
  wait(3s)
  expect clocks(tab) == ["2:13"] and tab.is_visible("Diverter 1, pointing north")
  tab.click("Restart")
  wait(1500ms)
  expect clocks(tab) == ["2:14"] and tab.is_visible("Diverter 1, pointing east")
  tab.click("Pause")
  tab.click("Quit")
  expect tab.is_visible("Start shift") and not tab.is_visible("Diverter 1, pointing east")
}

// Where the canvas shows a point of the first shift's depot.
fn pixel_at(tab: BrowserTab, x: F64, y: F64, z: F64) -> Pixel {
  area = tab.bounding_box(canvas)
  fitting(landmarks(Plan(shifts[0].sketch)), vec2(area.width, area.height)).project(point(x, y, z))
}

fn has_green_dot(tab: BrowserTab, column: F64, row: F64) -> Bool {
  wait(300ms)
  at = pixel_at(tab, column, row, 0.0)
  color = tab.color_at(canvas, at.x, at.y)
  color.g > 200 and color.r < 100
}

test "the advice and the dotted route follow the diverters, and name the truck only after a scan" {
  tab = start_shift("First day")
  expect advice(tab) == ["Box 1. Label on top.", "On this route, the scanner will read it."]
  expect has_green_dot(tab, 7.0, 2.0) and not has_green_dot(tab, 11.0, 3.0)
  tab.click("Diverter 1, pointing east")
  expect advice(tab)[1] == "On this route, the scanner won't see its label."
  expect not has_green_dot(tab, 7.0, 2.0)
  tab.click("Diverter 1, pointing north")
  wait(5s)
  expect advice(tab)
    == ["Box 1. Needs truck A.", "It will go in circles until you flip a diverter."]
  tab.click("Diverter 2, pointing south")
  expect advice(tab)[1] == "It's on course for bay A." and has_green_dot(tab, 11.0, 3.0)
}

test "pointing at a box shows its route in place of the oldest's" {
  tab = start_shift("First day")
  wait(13500ms)
  expect advice(tab)[0] == "Box 1. Needs truck A."

  // Box 2 came in four seconds ago, so it's six tiles along.
  at = pixel_at(tab, 6.0, 2.0, 0.3)
  tab.point_at(canvas, at.x, at.y)
  expect advice(tab)[0] == "Box 2. Label at the back."
}

test "muting lasts through a reload" {
  tab = start_shift("First day")
  expect tab.attribute("Mute", "aria-pressed") == "false"
  tab.click("Mute")
  tab.reload()
  tab.click("Start shift")
  expect tab.attribute("Mute", "aria-pressed") == "true"
}

test "every screen fits a phone, where a tap flips a diverter" {
  set_time_limit(3m)
  tab = open_game()
  tab.resize(375, 740)
  expect not tab.overflows_horizontally(css("html"))
  tab.tap("Start shift")
  wait(500ms)
  tab.tap("Diverter 1, pointing east")
  tab.tap("Diverter 1, pointing north")
  expect not tab.overflows_horizontally(css("html"))
  finish_lazily(tab)
  expect not tab.overflows_horizontally(css("html"))
}

test "random clicks and keys don't break the page" {
  set_time_limit(3m)
  open_game().run_random_steps(60)
}

test "a smash is counted, and the advice moves on to a box that can still be saved" {
  set_time_limit(3m)
  tab = start_shift("Handle with care")
  tab.click("2×")
  expect becomes_true(40s, () => figures(tab)[1] == "1")
  expect not advice(tab)[0].ends_with("Smashed.")
  var said = List<Text>()
  for _ in 0..6 {
    tab.press("n")
    said.push(advice(tab)[1])
  }

  expect said.has("It blocks the belt until it's swept up.")
}
