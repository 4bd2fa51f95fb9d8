// The trucks' clocks, and their counts of boxes.
import test_tabs { BrowserTab, css, wait }

import ./helpers {
  advice, clocks, counts, expect_apart_inside, figures, letters_carried, open_game,
  pause_roundabout, resize, screens, start_linked, start_mine, start_shift, window_of,
}
import ./rules/design { Setup, Stay }
import ./rules/helpers as rules {
  largest_setup, late_truck_setup, small_setup, smashing_setup, wrong_bay_setup,
}

with test_tabs

test "the board counts down to each truck's arrival or departure, at the chosen speed" {
  set_time_limit(3m)
  tab = start_shift("Running late")
  expect tab.texts(css(".departures small")) == ["Leaves in", "Leaves in", "Arrives in"]
  expect clocks(tab) == ["2:00", "2:20", "1:10"]
  tab.click("2×")
  wait(3s)
  expect clocks(tab) == ["1:54", "2:14", "1:04"]
  tab.click("½×")
  wait(4s)
  expect clocks(tab) == ["1:52", "2:12", "1:02"]
}

test "a late truck counts the box in its bay and the one behind, until each is loaded" {
  set_time_limit(3m)
  tab = start_mine(late_truck_setup())
  wait(2s)
  expect counts(tab) == ["1 box"]
  wait(8s)
  expect tab.is_visible("Arrives in") and clocks(tab) == ["0:20"] and counts(tab) == ["2 boxes"]
  wait(20s)
  tab.set_frame_rate(10)
  wait(300ms)
  expect counts(tab) == ["1 box"]
  wait(500ms)
  expect counts(tab) == ["0 boxes"] and figures(tab)[0] == "2 of 2"
}

test "a box that lies smashed on a drop isn't counted" {
  set_time_limit(3m)
  tab = start_mine(smashing_setup())
  tab.press("1")
  wait(3s)
  expect counts(tab) == ["1 box"]
  wait(4s)
  expect advice(tab)[0] == "Box 1. Smashed." and counts(tab) == ["0 boxes"]
}

test "a box counts for its own truck, whichever bay it's heading for" {
  set_time_limit(3m)
  tab = start_mine(wrong_bay_setup())
  tab.press("1")
  wait(3s)
  tab.click("Pause")
  expect advice(tab)[1] == "On this route, it will be lost at bay B!"
  expect counts(tab) == ["1 box", "0 boxes"]
  tab.click("Diverter 1, pointing south")
  expect counts(tab) == ["1 box", "0 boxes"]
}

test "a box isn't counted until it's scanned" {
  set_time_limit(3m)
  tab = start_mine(small_setup("I>S1>A\n   v\n   >>B"))
  wait(1s)
  expect advice(tab)[0] == "Box 1. Label on top." and counts(tab) == ["0 boxes", "0 boxes"]
  wait(500ms)
  is_for_a = advice(tab)[0] == "Box 1. Needs truck A."
  expect counts(tab) == if is_for_a { ["1 box", "0 boxes"] } else { ["0 boxes", "1 box"] }
}

test "each clock counts the boxes that carry its letter, until its truck is gone" {
  set_time_limit(3m)
  tab = pause_roundabout()
  letters = letters_carried(tab)
  (for_a, for_b) = (letters.count(it => it == "A"), letters.count(it => it == "B"))
  expect for_a + for_b == 4 and for_a > 0 and for_b > 0
  expect counts(tab) == [for_a.with_noun("box", "boxes"), for_b.with_noun("box", "boxes")]
  tab.click("Resume")
  tab.click("2×")
  wait(30s)
  expect tab.texts(css(".departures li"))[0] == "A Gone"
  expect clocks(tab) == ["Gone", "0:30"] and counts(tab) == [for_b.with_noun("box", "boxes")]
}

// Each clock is on the screen, and has its letter, its time and its count inside it, and apart.
fn expect_clear_clocks(tab: BrowserTab, width: Int, height: Int) {
  is_small = width <= 896 or height <= 480
  count = if is_small { ".count-in-brief" } else { ".count-in-words" }
  areas = tab.bounding_boxes(css(".departures li"))
  expect_apart_inside(areas, window_of(width, height))
  for index, clock in areas {
    parts = tab.bounding_boxes(css(".departures li:nth-child({index + 1}) > :is(b, div, {count})"))
    expect parts.size == 3 and parts.all(it => it.height >= 12.0)
    expect_apart_inside(parts, clock)
  }

  expect not tab.overflows_horizontally(css("html, .departures li, {count}"))
}

test "on a phone, both clocks show their counts beside a picture, and a screen reader has words" {
  set_time_limit(3m)
  tab = pause_roundabout(has_touch_screen: each(false, true))
  in_words = counts(tab)
  for (width, height) in [(320, 568), (568, 320), (667, 331)] {
    resize(tab, width, height)
    expect_clear_clocks(tab, width, height)
    expect tab.texts(css(".count-in-brief:has(svg)")) == in_words.map(it => copy it.first_bytes(1))
    expect in_words.all(it => tab.screen().contains(it))
  }
}

test "three clocks with the longest times have room for their counts on every screen" {
  set_time_limit(3m)
  stays: List<Stay> = [Stay { leaves: 600 }, Stay { arrives: 599, leaves: 600 }, Stay {}]
  tab = start_linked(Setup { ..largest_setup(), stays })
  tab.click("Pause")
  expect clocks(tab) == ["10:00", "9:59", "3:00"]
  for (width, height) in screens[..] + [(568, 260)] {
    resize(tab, width, height)
    expect_clear_clocks(tab, width, height)
  }
}

test "the instructions explain the count" {
  set_time_limit(3m)
  tab = open_game()
  tab.press("?")
  expect tab.has_text(css("dialog"), "clock counts the scanned boxes on the belts")
}
