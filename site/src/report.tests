import test_tabs { BrowserTab, becomes_true, css, role, wait }

import ./helpers {
  advice, clocks, column, figures, finish_lazily, hurry_to_report, letters_carried,
  pause_roundabout, resize, screens, start_linked, start_mine, start_shift, wait_for_report,
}
import ./rules/design { Stay }
import ./rules/helpers as rules {
  brisk_setup, largest_setup, late_truck_setup, smashing_setup, wrong_bay_setup,
}

with test_tabs

test "the report lists every box, replays the most absurd, and can replay another" {
  set_time_limit(3m)
  tab = start_shift("First day")
  finish_lazily(tab)
  expect figures(tab) == ["2 of 6", "0", "200"] and tab.name_of(css(".stars")) == "0 of 3 stars"
  expect tab.count(css("td", text: "Loaded")) == 2
    and tab.count(css("td", text: "Never scanned")) == 4

  contents = tab.texts(css("td button"))
  expect tab.texts(css(".billing > *"))
    == ["The most absurd journey", "Box 2: {contents[1]}", "15 meters · 1 failed scan"]
  expect tab.is_visible("It slides in, full of hope.")
  expect becomes_true(6s, () => tab.is_visible("The scanner takes a long look at some cardboard."))

  tab.click(contents[0])
  expect tab.texts(css(".billing > *")) == ["Another journey", "Box 1: {contents[0]}", "15 meters"]
  wait(10s)
  expect tab.is_visible("Loaded. The customer need never know.")
  tab.click("Watch again")
  expect tab.is_visible("It slides in, full of hope.") and figures(tab) == ["2 of 6", "0", "200"]

  tab.click("Next shift")
  expect tab.attribute("The turning post", "aria-pressed") == "true"
}

test "a shift that's left alone ends with the last truck, with boxes that never came in" {
  set_time_limit(3m)
  tab = start_shift("The turning post")
  hurry_to_report(tab, 75s)
  expect figures(tab) == ["0 of 8", "0", "0"]
  expect tab.count(css("td", text: "Left behind")) == 6 and tab.count(css("td button")) == 6
  expect tab.count(css("td", text: "Never came in")) == 2
  tab.click("Try again")
  wait(500ms)
  expect figures(tab) == ["0 of 8", "0", "7", "0"]
}

test "each row starts with its box's number, and the marked one's is in the replay's title" {
  set_time_limit(5m)
  tab = start_shift("Peak season")
  resize(tab, 568, 320)
  hurry_to_report(tab, 90s)
  expect tab.texts(css("td:first-child")) == List.filled_by(16, index => "{index + 1}")
  expect tab.count(css("td", text: "Never came in")) == 8
  expect tab.texts(css("tr:has([aria-pressed=true]) td:first-child")) == ["2"]
  expect tab.texts(css(".billing h2"))[0].starts_with("Box 2: ")

  // Boxes 4 and 8 came in, but weren't scanned. Sorting doesn't give their trucks away either.
  expect column(tab, "Truck").join("") == "CAA?BCA?????????"
  expect tab.count(role(:img, "Not scanned")) == 10
  for sorted in ["AAABCC??????????", "CCBAAA??????????"] {
    tab.click("Truck")
    expect column(tab, "Truck").join("") == sorted
    expect column(tab, "Box")[6..].join(" ") == "4 8 9 10 11 12 13 14 15 16"
  }

  // This report has the longest words and numbers.
  for (width, height) in screens {
    resize(tab, width, height)
    expect not tab.overflows_horizontally(css(".side-panel, .manifest, .manifest div"))
  }
}

// Does what the advice under the depot says to do for the oldest box.
fn follow_advice(tab: BrowserTab) {
  said = advice(tab).join(" ")
  is_going_straight = tab.is_visible("Diverter 1, pointing east")
  needs_two_drops = said.contains("underneath")
  if said.contains("won't see") and (is_going_straight or not needs_two_drops) {
    tab.click(css("#diverter-1"))
  }

  if said.contains("circles") or said.contains("will be lost") { tab.click(css("#diverter-2")) }
}

test "following the advice earns three stars and a bonus, which the menu shows after a reload" {
  set_time_limit(5m)
  tab = start_shift("First day")
  tab.click("2×")
  while figures(tab)[0] != "6 of 6" {
    expect figures(tab)[1] == "0" and not tab.is_visible("Try again")
    follow_advice(tab)
    wait(250ms)
  }

  (minutes, seconds) = clocks(tab)[0].cut(':')
  bonus = 5 * (60 * (minutes.to_int() else 0) + (seconds?.to_int() else 0))
  wait(2s)
  expect bonus > 0 and figures(tab) == ["6 of 6", "{bonus}", "{600 + bonus}"]
  expect tab.name_of(css(".stars")) == "3 of 3 stars"

  tab.reload()
  expect tab.texts(css(".shifts button"))[0].ends_with("{600 + bonus}")
  expect tab.count(css(".shifts .earned")) == 3
}

test "the largest depot's report has 24 rows, and each box can be replayed" {
  set_time_limit(5m)
  tab = start_linked(largest_setup())
  resize(tab, 667, 331)
  hurry_to_report(tab, 60s)
  expect tab.texts(css("td:first-child")) == List.filled_by(24, index => "{index + 1}")
  expect not tab.overflows_horizontally(css(".side-panel, .manifest, .manifest div"))
  for index, contents in tab.texts(css("td button")) {
    tab.click(contents)
    tab.press_in("Replay", "end")
    expect tab.texts(css(".billing h2")) == ["Box {index + 1}: {contents}"]
    expect not tab.is_visible("It slides in, full of hope.")
  }

  expect tab.count(css("td button")) == 24
}

test "the headline goes by how many boxes a truck takes in its short stay" {
  set_time_limit(3m)
  (arrives, boxes, headline, points) = each(
    (88, 4, "Employee of the month", "405"),
    (88, 5, "Mostly delivered", "400"),
    (89, 4, "Some of it got there", "200"),
    (89, 5, "Sorry we missed you", "200"),
  )
  var setup = brisk_setup("I>S>A")
  setup.label_counts[0] = boxes
  setup.stays[0] = Stay { arrives, leaves: 90 }
  tab = start_linked(setup)
  hurry_to_report(tab, 50s)
  expect tab.texts(css(".report h1")) == [headline] and figures(tab)[2] == points
}

test "the report has the truck and the points of boxes that waited for it" {
  set_time_limit(3m)
  tab = start_mine(late_truck_setup())
  wait_for_report(tab, 35s)
  expect figures(tab) == ["2 of 2", "350", "550"] and column(tab, "Truck") == ["A", "A"]
}

test "the report has the truck of a box that was smashed after its scan" {
  set_time_limit(3m)
  tab = start_mine(smashing_setup())
  tab.press("1")
  hurry_to_report(tab, 60s)
  expect column(tab, "Truck") == ["A", "A"] and column(tab, "Outcome") == ["Smashed", "Smashed"]
}

test "the report has a box's own truck, and not the one whose bay it reached" {
  set_time_limit(3m)
  tab = start_mine(wrong_bay_setup())
  tab.press("1")
  wait(3s)
  tab.click("Diverter 1, pointing south")
  hurry_to_report(tab, 60s)
  expect column(tab, "Truck") == ["A", "A"] and column(tab, "Outcome") == ["Wrong truck", "Loaded"]
}

// The roundabout's box numbers, with those of the first of these trucks first.
fn numbers_by_truck(letters: [Text], trucks: [Str]) -> List<Text> {
  trucks.flat_map(truck => [1, 2, 3, 4].filter(it => letters[it - 1] == truck).map(it => "{it}"))
}

test "the report has each box's letter, sorts by it, and then replays the row that's chosen" {
  set_time_limit(3m)
  tab = pause_roundabout(has_touch_screen: each(false, true))
  letters = letters_carried(tab)
  tab.click("Resume")
  hurry_to_report(tab, 60s)
  expect tab.count(css("td", text: "Left behind")) == 4 and column(tab, "Truck") == letters
  expect tab.texts(css("td .truck-a, td .truck-b")) == letters
  expect tab.texts(css("td .truck-a")) == letters.filter(it => it == "A")

  contents = column(tab, "Replay a box")
  tab.click("Truck")
  expect column(tab, "Truck") == letters.sorted() and letters != letters.sorted()
  numbers = column(tab, "Box")
  expect numbers == numbers_by_truck(letters, ["A", "B"])
  for row, number in numbers {
    tab.click(css("tr:nth-child({row + 1}) td button"))
    box = number.to_int() else panic("it's a number")
    expect tab.texts(css(".billing h2")) == ["Box {box}: {contents[box - 1]}"]
  }

  tab.click("Truck")
  expect column(tab, "Box") == numbers_by_truck(letters, ["B", "A"])

  for (width, height) in [(320, 568), (568, 320), (667, 331)] {
    resize(tab, width, height)
    expect not tab.overflows_horizontally(css("html, .side-panel, .manifest, .manifest div"))
    expect tab.is_visible("Truck") and column(tab, "Truck") == letters.sorted().reversed()
  }
}
