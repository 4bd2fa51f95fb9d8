// What the clocks and the report say about each truck's boxes.
import test_tabs { BrowserTab, css, wait }

import ./helpers {
  advice, clocks, column, counts, expect_apart_inside, figures, hurry_to_report, open_game,
  open_mine, resize, screens, start_linked, window_of,
}
import ./rules/design { Setup, Stay }
import ./rules/helpers as rules {
  largest_setup, late_truck_setup, roundabout_setup, small_setup, smashing_setup, wrong_bay_setup,
}

with test_tabs

// No time has passed in the shift when this returns.
fn start_mine(setup: Setup) -> BrowserTab {
  tab = open_mine(setup)
  tab.click("Start shift")
  tab
}

test "a late truck counts the box in its bay and the one behind, until each is loaded" {
  set_time_limit(3m)
  tab = start_mine(late_truck_setup())
  wait(2s)
  expect counts(tab) == ["1 box"]
  wait(8s)
  expect tab.is_visible("Arrives in") and clocks(tab) == ["0:20"] and counts(tab) == ["2 boxes"]
  wait(20s)
  tab.set_frame_rate(10)
  wait(300ms)
  expect counts(tab) == ["1 box"]
  wait(500ms)
  expect counts(tab) == ["0 boxes"] and figures(tab)[0] == "2 of 2"
  wait(4s)
  expect figures(tab) == ["2 of 2", "350", "550"] and column(tab, "Truck") == ["A", "A"]
}

test "a box that lies smashed on a drop isn't counted" {
  set_time_limit(3m)
  tab = start_mine(smashing_setup())
  tab.press("1")
  wait(3s)
  expect counts(tab) == ["1 box"]
  wait(4s)
  expect advice(tab)[0] == "Box 1. Smashed." and counts(tab) == ["0 boxes"]
  hurry_to_report(tab, 60s)
  expect column(tab, "Truck") == ["A", "A"] and column(tab, "Outcome") == ["Smashed", "Smashed"]
}

test "a box counts for its own truck, whichever bay it's heading for" {
  set_time_limit(3m)
  tab = start_mine(wrong_bay_setup())
  tab.press("1")
  wait(3s)
  tab.click("Pause")
  expect advice(tab)[1] == "On this route, it will be lost at bay B!"
  expect counts(tab) == ["1 box", "0 boxes"]
  tab.click("Diverter 1, pointing south")
  expect counts(tab) == ["1 box", "0 boxes"]
  tab.click("Resume")
  hurry_to_report(tab, 60s)
  expect column(tab, "Truck") == ["A", "A"] and column(tab, "Outcome") == ["Wrong truck", "Loaded"]
}

test "a box isn't counted until it's scanned" {
  set_time_limit(3m)
  tab = start_mine(small_setup("I>S1>A\n   v\n   >>B"))
  wait(1s)
  expect advice(tab)[0] == "Box 1. Label on top." and counts(tab) == ["0 boxes", "0 boxes"]
  wait(500ms)
  is_for_a = advice(tab)[0] == "Box 1. Needs truck A."
  expect counts(tab) == if is_for_a { ["1 box", "0 boxes"] } else { ["0 boxes", "1 box"] }
}

// Opens a link to the roundabout, and pauses it at 30 seconds with all four boxes going round.
fn pause_roundabout(has_touch_screen: Bool = false) -> BrowserTab {
  tab = start_linked(roundabout_setup(), has_touch_screen: has_touch_screen)

  // The page's first deal has A's boxes before B's, which would leave nothing to sort.
  tab.click("Pause")
  tab.click("Restart")
  tab.press("1")
  wait(30s)
  tab.click("Pause")
  tab
}

// The letters of the roundabout's boxes, in order, as the advice gives them.
fn letters_carried(tab: BrowserTab) -> List<Text> {
  var letters = List<Text>()
  for number in 1..=4 {
    said = advice(tab)[0].strip_prefix("Box {number}. Needs truck ") else panic("it's scanned")
    letters.push(said.replace(".", ""))
    tab.press("n")
  }

  letters
}

test "each clock counts the boxes that carry its letter, until its truck is gone" {
  set_time_limit(3m)
  tab = pause_roundabout()
  letters = letters_carried(tab)
  (for_a, for_b) = (letters.count(it => it == "A"), letters.count(it => it == "B"))
  expect for_a + for_b == 4 and for_a > 0 and for_b > 0
  expect counts(tab) == [for_a.with_noun("box", "boxes"), for_b.with_noun("box", "boxes")]
  tab.click("Resume")
  tab.click("2×")
  wait(30s)
  expect tab.texts(css(".departures li"))[0] == "A Gone"
  expect clocks(tab) == ["Gone", "0:30"] and counts(tab) == [for_b.with_noun("box", "boxes")]
}

// The roundabout's box numbers, with those of the first of these trucks first.
fn numbers_by_truck(letters: [Text], trucks: [Str]) -> List<Text> {
  trucks.flat_map(truck => [1, 2, 3, 4].filter(it => letters[it - 1] == truck).map(it => "{it}"))
}

test "the report has each box's letter, sorts by it, and then replays the row that's chosen" {
  set_time_limit(3m)
  tab = pause_roundabout(has_touch_screen: each(false, true))
  letters = letters_carried(tab)
  tab.click("Resume")
  hurry_to_report(tab, 60s)
  expect tab.count(css("td", text: "Left behind")) == 4 and column(tab, "Truck") == letters
  expect tab.texts(css("td .truck-a, td .truck-b")) == letters
  expect tab.texts(css("td .truck-a")) == letters.filter(it => it == "A")

  contents = column(tab, "Replay a box")
  tab.click("Truck")
  expect column(tab, "Truck") == letters.sorted() and letters != letters.sorted()
  numbers = column(tab, "Box")
  expect numbers == numbers_by_truck(letters, ["A", "B"])
  for row, number in numbers {
    tab.click(css("tr:nth-child({row + 1}) td button"))
    box = number.to_int() else panic("it's a number")
    expect tab.texts(css(".billing h2")) == ["Box {box}: {contents[box - 1]}"]
  }

  tab.click("Truck")
  expect column(tab, "Box") == numbers_by_truck(letters, ["B", "A"])

  for (width, height) in [(320, 568), (568, 320), (667, 331)] {
    resize(tab, width, height)
    expect not tab.overflows_horizontally(css("html, .side-panel, .manifest, .manifest div"))
    expect tab.is_visible("Truck") and column(tab, "Truck") == letters.sorted().reversed()
  }
}

// Each clock is on the screen, and has its letter, its time and its count inside it, and apart.
fn expect_clear_clocks(tab: BrowserTab, width: Int, height: Int) {
  is_small = width <= 896 or height <= 480
  count = if is_small { ".count-in-brief" } else { ".count-in-words" }
  areas = tab.bounding_boxes(css(".departures li"))
  expect_apart_inside(areas, window_of(width, height))
  for index, clock in areas {
    parts = tab.bounding_boxes(css(".departures li:nth-child({index + 1}) > :is(b, div, {count})"))
    expect parts.size == 3 and parts.all(it => it.height >= 12.0)
    expect_apart_inside(parts, clock)
  }

  expect not tab.overflows_horizontally(css("html, .departures li, {count}"))
}

test "on a phone, both clocks show their counts beside a picture, and a screen reader has words" {
  set_time_limit(3m)
  tab = pause_roundabout(has_touch_screen: each(false, true))
  in_words = counts(tab)
  for (width, height) in [(320, 568), (568, 320), (667, 331)] {
    resize(tab, width, height)
    expect_clear_clocks(tab, width, height)
    expect tab.texts(css(".count-in-brief:has(svg)")) == in_words.map(it => copy it.first_bytes(1))
    expect in_words.all(it => tab.screen().contains(it))
  }
}

test "three clocks with the longest times have room for their counts on every screen" {
  set_time_limit(3m)
  stays: List<Stay> = [Stay { leaves: 600 }, Stay { arrives: 599, leaves: 600 }, Stay {}]
  tab = start_linked(Setup { ..largest_setup(), stays })
  tab.click("Pause")
  expect clocks(tab) == ["10:00", "9:59", "3:00"]
  for (width, height) in screens[..] + [(568, 260)] {
    resize(tab, width, height)
    expect_clear_clocks(tab, width, height)
  }
}

test "the instructions explain the count" {
  set_time_limit(3m)
  tab = open_game()
  tab.press("?")
  expect tab.has_text(css("dialog"), "clock counts the scanned boxes on the belts")
}
