// Whether the page warns of a loss beyond the next scanner, while a flip can still prevent it.
import test_tabs { BrowserTab, css, wait }

import ./helpers {
  advice, canvas, clocks, column, figures, hurry_to_report, overview_of, start_linked,
  wait_for_report,
}
import ./picture/camera { point }
import ./rules/design { Setup }
import ./rules/helpers as rules { brisk_setup, guessing_setup, shift_for, unhurried_setup }

with test_tabs

const will_be_read = "On this route, the scanner will read it."

fn warnings(tab: BrowserTab) -> List<Text> { tab.texts(css(".watched .bad")) }
fn assurances(tab: BrowserTab) -> List<Text> { tab.texts(css(".watched .good")) }

// Whether the route has a red dot at this place on the top row of belts.
fn has_red_dot(tab: BrowserTab, setup: Setup, column: F64) -> Bool {
  at = overview_of(tab, shift_for(setup)).project(point(column, 0.0, 0.0))
  color = tab.color_at(canvas, at.x, at.y)
  color.r > 230 and color.g < 100 and color.b > 80
}

fn flip(tab: BrowserTab) { tab.click(css("#diverter-1")) }

test "a route to a smash beyond the scanner is red from the start, and a flip saves both boxes" {
  set_time_limit(3m)
  setup = Setup { ..unhurried_setup("I>1SeDeD>>A\n  v      ^\n  >>>S>>>^"), fragile_count: 2 }
  tab = start_linked(setup)
  expect warnings(tab) == ["On this route, it will be smashed!"]
  expect has_red_dot(tab, setup, 7.0) and not has_red_dot(tab, setup, 8.0)
  flip(tab)
  expect assurances(tab) == [will_be_read]
  hurry_to_report(tab, 20s)
  expect figures(tab)[0] == "2 of 2"
}

fn labels_at_the_back(drawing: Str) -> Setup {
  Setup { ..unhurried_setup(drawing), label_counts: [0, 0, 0, 0, 0, 2] }
}

test "a route to a bay with no scan on the way is red from the start" {
  set_time_limit(3m)
  setup = labels_at_the_back("I>1S>>>>A\n  v    ^\n  >eDS>^")
  tab = start_linked(setup)
  expect warnings(tab) == ["On this route, it will be lost at bay A!"]
  expect has_red_dot(tab, setup, 7.0)
  flip(tab)
  expect assurances(tab) == [will_be_read]
}

test "a route is never red if a second scanner will read the box" {
  set_time_limit(3m)
  tab = start_linked(labels_at_the_back("I>SeDS>A"))
  expect advice(tab)[1] == "On this route, the scanner won't see its label."
  while not tab.is_visible("Try again") {
    expect warnings(tab).is_empty()
    wait(250ms)
  }
}

test "a route to a bay is red before the scan only if that bay's truck will have gone" {
  set_time_limit(3m)
  var setup = guessing_setup()
  has_gone = each(false, true)
  if has_gone { setup.stays[1].leaves = 1 }
  tab = start_linked(setup)
  expect assurances(tab) == [will_be_read]
  flip(tab)
  expect advice(tab)[0] == "Box 1. Label on top."
  if has_gone {
    expect warnings(tab) == ["On this route, it will be lost at bay B!"]
  } else {
    expect assurances(tab) == [will_be_read]
  }
}

test "boxes that leave their loop too late are said to miss their truck, and are left behind" {
  set_time_limit(3m)
  var setup = brisk_setup(" v<<\n v ^\nI>S1>>>>>>>>>>>A")
  setup.stays[0].leaves = 80
  tab = start_linked(setup)
  flip(tab)
  while clocks(tab) != ["0:05"] { wait(250ms) }
  tab.click("Pause")
  flip(tab)
  for number in 1..=2 {
    expect advice(tab) == ["Box {number}. Needs truck A.", "On this route, it will miss truck A!"]
    tab.press("n")
  }

  tab.click("Resume")
  wait_for_report(tab, 10s)
  expect column(tab, "Outcome") == ["Left behind", "Left behind"]
  tab.press_in("Replay", "end")
  expect tab.is_visible("The last truck leaves. It lives here now.")
}
