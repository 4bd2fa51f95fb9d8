// The watched box: which one it is, its route, and the advice under the depot.
import test_tabs { BrowserTab, becomes_true, css, wait }

import ./helpers {
  advice, areas_of, canvas, clocks, color_in_first_day, column, figures, hurry_to_report,
  middle_of_area, overview_of, pixel_in_first_day, start_linked, start_shift, wait_for_report,
}
import ./picture/camera { point, point_at }
import ./rules/depot { Depot }
import ./rules/design { Setup }
import ./rules/helpers as rules { brisk_setup, guessing_setup, shift_for, unhurried_setup }
import ./rules/shifts { first_day }
import ./rules/timetable { ticks_per_second }

with test_tabs

const will_be_read = "On this route, the scanner will read it."

fn warnings(tab: BrowserTab) -> List<Text> { tab.texts(css(".watched .bad")) }
fn assurances(tab: BrowserTab) -> List<Text> { tab.texts(css(".watched .good")) }

// Whether the route has a red dot at this place on the top row of belts.
fn has_red_dot(tab: BrowserTab, setup: Setup, column: F64) -> Bool {
  at = overview_of(tab, shift_for(setup)).project(point(column, 0.0, 0.0))
  color = tab.color_at(canvas, at.x, at.y)
  color.r > 230 and color.g < 100 and color.b > 80
}

fn flip(tab: BrowserTab) { tab.click(css("#diverter-1")) }

test "a route to a smash beyond the scanner is red from the start, and a flip saves both boxes" {
  set_time_limit(3m)
  setup = Setup { ..unhurried_setup("I>1SeDeD>>A\n  v      ^\n  >>>S>>>^"), fragile_count: 2 }
  tab = start_linked(setup)
  expect warnings(tab) == ["On this route, it will be smashed!"]
  expect has_red_dot(tab, setup, 7.0) and not has_red_dot(tab, setup, 8.0)
  flip(tab)
  expect assurances(tab) == [will_be_read]
  hurry_to_report(tab, 20s)
  expect figures(tab)[0] == "2 of 2"
}

fn labels_at_the_back(drawing: Str) -> Setup {
  Setup { ..unhurried_setup(drawing), label_counts: [0, 0, 0, 0, 0, 2] }
}

test "a route to a bay with no scan on the way is red from the start" {
  set_time_limit(3m)
  setup = labels_at_the_back("I>1S>>>>A\n  v    ^\n  >eDS>^")
  tab = start_linked(setup)
  expect warnings(tab) == ["On this route, it will be lost at bay A!"]
  expect has_red_dot(tab, setup, 7.0)
  flip(tab)
  expect assurances(tab) == [will_be_read]
}

test "a route is never red if a second scanner will read the box" {
  set_time_limit(3m)
  tab = start_linked(labels_at_the_back("I>SeDS>A"))
  expect advice(tab)[1] == "On this route, the scanner won't see its label."
  while not tab.is_visible("Try again") {
    expect warnings(tab).is_empty()
    wait(250ms)
  }
}

test "a route to a bay is red before the scan only if that bay's truck will have gone" {
  set_time_limit(3m)
  var setup = guessing_setup()
  has_gone = each(false, true)
  if has_gone { setup.stays[1].leaves = 1 }
  tab = start_linked(setup)
  expect assurances(tab) == [will_be_read]
  flip(tab)
  expect advice(tab)[0] == "Box 1. Label on top."
  if has_gone {
    expect warnings(tab) == ["On this route, it will be lost at bay B!"]
  } else {
    expect assurances(tab) == [will_be_read]
  }
}

test "boxes that leave their loop too late are said to miss their truck, and are left behind" {
  set_time_limit(3m)
  var setup = brisk_setup(" v<<\n v ^\nI>S1>>>>>>>>>>>A")
  setup.stays[0].leaves = 80
  tab = start_linked(setup)
  flip(tab)
  while clocks(tab) != ["0:05"] { wait(250ms) }
  tab.click("Pause")
  flip(tab)
  for number in 1..=2 {
    expect advice(tab) == ["Box {number}. Needs truck A.", "On this route, it will miss truck A!"]
    tab.press("n")
  }

  tab.click("Resume")
  wait_for_report(tab, 10s)
  expect column(tab, "Outcome") == ["Left behind", "Left behind"]
  tab.press_in("Replay", "end")
  expect tab.is_visible("The last truck leaves. It lives here now.")
}

fn has_green_dot(tab: BrowserTab, column: F64, row: F64) -> Bool {
  wait(300ms)
  color = color_in_first_day(tab, column, row, 0.0)
  color.g > 200 and color.r < 100
}

test "the advice and the dotted route follow the diverters, and name the truck only after a scan" {
  set_time_limit(3m)
  tab = start_shift("First day")
  expect advice(tab) == ["Box 1. Label on top.", "On this route, the scanner will read it."]
  expect has_green_dot(tab, 7.0, 2.0) and not has_green_dot(tab, 11.0, 3.0)
  tab.click("Diverter 1, pointing east")
  expect advice(tab)[1] == "On this route, the scanner won't see its label."
  expect not has_green_dot(tab, 7.0, 2.0)
  tab.click("Diverter 1, pointing north")
  wait(5s)
  expect advice(tab)
    == ["Box 1. Needs truck A.", "It will go in circles until you flip a diverter."]
  tab.click("Diverter 2, pointing south")
  expect advice(tab)[1] == "It's on course for bay A." and has_green_dot(tab, 11.0, 3.0)
}

test "pointing at a box shows its route in place of the oldest's" {
  set_time_limit(3m)
  tab = start_shift("First day")
  wait(13500ms)
  expect advice(tab)[0] == "Box 1. Needs truck A."

  // Box 2 came in four seconds ago, so it's six tiles along.
  at = pixel_in_first_day(tab, 6.0, 2.0, 0.3)
  tab.point_at(canvas, at.x, at.y)
  expect advice(tab)[0] == "Box 2. Label at the back."
}

test "a box can be pointed at while it's on a diverter" {
  set_time_limit(3m)
  tab = start_shift("First day")
  wait(12250ms)
  expect advice(tab)[0].starts_with("Box 1.")
  tab.hover("Diverter 1, pointing east")
  expect advice(tab)[0].starts_with("Box 2.")
}

test "a box can be pointed at all the way round the depot" {
  set_time_limit(5m)
  tab = start_shift("First day")
  wait(9500ms)

  // With no flips, every deal's boxes go the same way.
  var depot = Depot(first_day, 0)
  for _ in 0..10 * ticks_per_second { depot.advance() }
  for _ in 0..36 {
    wait(500ms)
    for _ in 0..ticks_per_second / 2 { depot.advance() }
    while advice(tab)[0].starts_with("Box 2.") { tab.press("n") }
    place = point_at((depot.rider(2) else panic("it's going round")).at)
    at = pixel_in_first_day(tab, place.x, place.y, 0.3)
    tab.point_at(css(".stage"), at.x, at.y)
    expect advice(tab)[0].starts_with("Box 2.")
  }
}

test "the box that the advice is about shows its number, and N moves that on" {
  set_time_limit(3m)
  tab = start_shift("First day")
  wait(13500ms)
  tab.click("Pause")
  camera = overview_of(tab, first_day)

  // Box 1 is 21 tiles along, on the belt that goes back, and box 2 is six.
  for (name, ground) in [("Box 1", point(4.0, 5.0, 0.0)), ("Box 2", point(6.0, 2.0, 0.0))] {
    expect advice(tab)[0].starts_with("{name}.") and tab.texts(css(".box-number")) == [name]
    expect camera.tiles_between(middle_of_area(areas_of(tab, ".box-number")[0]), ground) < 1.5
    expect not tab.overflows_horizontally(css(".box-number"))
    tab.press("n")
  }

  tab.click("Quit")
  expect tab.count(css(".box-number")) == 0
}

test "a smash is counted, and the advice moves on to a box that can still be saved" {
  set_time_limit(3m)
  tab = start_shift("Handle with care")
  tab.click("2×")
  expect becomes_true(40s, () => figures(tab)[1] == "1")
  expect not advice(tab)[0].ends_with("Smashed.")
  var said = List<Text>()
  for _ in 0..6 {
    tab.press("n")
    said.push(advice(tab)[1])
  }

  expect said.has("It blocks the belt until it's swept up.")
}
