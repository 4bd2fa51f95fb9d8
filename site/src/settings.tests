import test_tabs { BrowserTab, css }

import ./helpers {
  clocks, figures, hurry_to_report, my_depots, open_game, open_mine, saved_design, start_building,
  verdict, wait_for_report,
}
import ./rules/helpers as rules { brisk_setup, small_setup }

with test_tabs

fn set(tab: BrowserTab, field: Str, text: Str) {
  tab.type(field, text)
  tab.press("tab")
}

fn play(tab: BrowserTab) {
  tab.click("Play")
  wait_for_report(tab, 10s)
}

// Goes from the builder to the menu and back.
fn listed(tab: BrowserTab) -> List<Text> {
  tab.click("Menu")
  rows = my_depots(tab)
  tab.click("Edit")
  rows
}

test "a best outlasts a new name, hides while the truck's time differs, and is then replaced" {
  set_time_limit(3m)
  var setup = small_setup("\n\n     I>S>A")
  setup.label_counts[0] = 7
  setup.seconds_between_boxes = 20
  setup.stays[0].leaves = 300
  tab = open_mine(setup)
  tab.click("Edit")
  set(tab, "Labels on top", "2")
  set(tab, "Seconds between boxes", "5")
  set(tab, "Truck A leaves", "100")
  play(tab)
  expect figures(tab) == ["2 of 2", "475", "675"] and tab.name_of(css(".stars")) == "3 of 3 stars"
  tab.click("Edit")
  set(tab, "Name", "Line")
  expect listed(tab) == ["Line 675"]
  set(tab, "Truck A leaves", "90")
  expect listed(tab) == ["Line"]
  set(tab, "Truck A leaves", "100")
  expect listed(tab) == ["Line 675"]
  set(tab, "Truck A leaves", "90")
  play(tab)
  expect tab.is_visible("Edit")
  tab.click("Menu")
  expect my_depots(tab) == ["Line 625"]

  tab.click("Build a depot")
  tab.click("A copy of Line")
  expect listed(tab) == ["Line 625", "Copy of Line"]
}

test "a copy of Running late has its diverters and its numbers, and leaves it and its best alone" {
  set_time_limit(3m)
  records = `{"bests":[{"shift":4,"stars":1,"points":700}]}`
  tab = open_game()
  tab.store(:local, "records", records)
  tab.click("Build a depot")
  tab.click("A copy of Running late")
  fields = ["Fragile boxes", "Seconds between boxes", "Truck C arrives", "Truck C leaves"]
  expect fields.map(it => tab.value(it)) == ["2", "7", "70", "160"] and tab.is_visible("12 in all")
  set(tab, "Truck A leaves", "30")
  tab.click("Play")
  for index, way in ["south", "east", "north", "north", "north"] {
    expect tab.is_visible("Diverter {index + 1}, pointing {way}")
  }

  expect clocks(tab) == ["0:30", "2:20", "1:10"]
  hurry_to_report(tab, 90s)
  expect tab.is_visible("Edit")
  tab.click("Menu")
  tab.click("Running late")
  tab.click("Start shift")
  expect clocks(tab) == ["2:00", "2:20", "1:10"] and tab.stored(:local, "records") == records
}

test "the builder names the label that can't get to First day's truck" {
  set_time_limit(3m)
  tab = start_building("A copy of First day")
  set(tab, "Labels on the left", "1")
  expect verdict(tab) == ["A label on the left can't get to truck A."] and tab.is_disabled("Play")
  set(tab, "Labels on the left", "0")
  set(tab, "Labels at the front", "1")
  expect tab.is_enabled("Play")
  set(tab, "Fragile boxes", "1")
  expect verdict(tab) == ["A fragile box with its label at the front can't get to truck A whole."]
  expect tab.is_disabled("Play")
}

test "in a copy of Peak season, truck B has to stay until 160 seconds" {
  set_time_limit(3m)
  tab = start_building("A copy of Peak season")
  tab.type("Truck B leaves", "159")
  expect verdict(tab)[0].starts_with("No truck stays long enough.") and tab.is_disabled("Play")
  tab.type("Truck B leaves", "160")
  expect tab.is_enabled("Play")
}

fn edit_line() -> BrowserTab {
  tab = open_mine(brisk_setup("I>S>A"))
  tab.click("Edit")
  tab
}

test "the builder says how many boxes there have to be" {
  set_time_limit(3m)
  tab = edit_line()
  set(tab, "Labels on top", "1")
  expect verdict(tab) == ["There have to be 2 to 24 boxes in all, and not 1."]
}

test "the builder says how long a truck has to stay" {
  set_time_limit(3m)
  tab = edit_line()
  set(tab, "Truck A leaves", "72")
  expect verdict(tab) == [
    "No truck stays long enough. One has to stay until 73 seconds, 70 after the last box is due.",
  ]
}

test "the builder lists each pair of numbers that disagree" {
  set_time_limit(3m)
  tab = edit_line()
  set(tab, "Fragile boxes", "3")
  set(tab, "Truck A arrives", "180")
  expect verdict(tab)
    == ["There are more fragile boxes than boxes.", "Truck A has to leave later than it arrives."]
}

test "a number that's out of range is refused, and what's typed in a field is undone at once" {
  set_time_limit(3m)
  tab = open_mine(small_setup("I>S>A"))
  tab.click("Edit")
  for (field, text, was) in [
    ("Truck A leaves", "601", "100"),
    ("Seconds between boxes", "2", "5"),
    ("Labels on top", "25", "2"),
    ("Fragile boxes", "-1", "0"),
    ("Truck A arrives", "1.5", "0"),
  ] {
    set(tab, field, text)
    expect tab.value(field) == was and verdict(tab)[0].starts_with("{field}: that has to be")
  }

  expect saved_design(tab).setup == small_setup("I>S>A") and tab.is_disabled("Undo")
  set(tab, "Truck A leaves", "600")
  tab.type("Name", "Still being typed")
  expect saved_design(tab).name == "Still being typed"
  tab.click("Undo")
  expect tab.value("Name") == "Mine" and tab.value("Truck A leaves") == "600"
  tab.click("Undo")
  expect tab.value("Truck A leaves") == "100" and tab.is_disabled("Undo")
}
