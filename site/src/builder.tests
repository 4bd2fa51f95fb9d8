import test_tabs { BrowserTab, css, wait }

import ./helpers {
  expect_apart_inside, my_depots, open_game, open_mine, resize, saved_design, screens,
  start_building, tile, verdict, wait_for_report, window_of,
}
import ./rules/design { design_of }
import ./rules/helpers as rules { brisk_setup, floor_from, largest_setup, small_setup }
import ./rules/shifts { shifts }

with test_tabs

const ready = "Ready to play. Whether there's time to win is for you to find out."

fn place(tab: BrowserTab, tool: Str, column: Int, row: Int) {
  tab.click(tool)
  tab.click(tile(column, row))
}

// Drags the pointer through these columns and rows.
fn drag_through(tab: BrowserTab, places: [(Int, Int)]) {
  for index, (column, row) in places {
    tab.point_at(tile(column, row), 8.0, 8.0)
    if index == 0 { tab.pointer_down() }
  }

  tab.pointer_up()
}

test "a depot is built from an empty floor with the mouse, played, and edited from its report" {
  set_time_limit(3m)
  tab = start_building("An empty floor")
  expect verdict(tab)
    == ["There's no intake. Put one in the west.", "There's no bay. Put one in the east."]
  expect tab.count(css("[role=gridcell]")) == 160 and tab.is_disabled("Undo")
  drag_through(tab, [(1, 1), (3, 1), (3, 2), (6, 2)])
  place(tab, "Intake", 0, 1)
  place(tab, "Scanner", 4, 2)
  expect tab.is_disabled("Play")
  place(tab, "Bay", 7, 2)
  expect saved_design(tab).setup.floor == floor_from("\nI>>v\n   >S>>A") and verdict(tab) == [ready]
  tab.click("Play")
  expect tab.texts(css("h1 > *")) == ["My depot", "My depot"]
  wait_for_report(tab, 20s)
  expect not tab.is_visible("Next shift")
  tab.click("Edit")

  // The whole drag was one change.
  for _ in 0..4 { tab.click("Undo") }
  expect saved_design(tab).setup.floor == floor_from("") and tab.is_disabled("Undo")
}

test "a gap is marked, undone and redone, and is still there after a reload" {
  set_time_limit(3m)
  tab = open_mine(small_setup("I>S>A"))
  tab.click("Edit")
  place(tab, "Erase", 3, 0)
  expect verdict(tab) == [
    "A scanner leads nowhere. It sends boxes straight on.",
    "No box can reach the striped tiles.",
  ]
  expect tab.attribute(tile(2, 0), "aria-invalid") == "true"
  expect tab.is_disabled("Play") and tab.is_disabled("Share")
  tab.click("Undo")
  expect verdict(tab) == [ready] and tab.count(css("[aria-invalid=true]")) == 0
  tab.click("Redo")
  expect tab.is_disabled("Play") and tab.is_disabled("Redo")
  tab.reload()
  tab.click("Mine")
  expect tab.is_disabled("Start shift") and tab.name_of(tile(3, 0)) == "Column 4, row 1: empty"
  expect tab.is_disabled("Share")
  tab.click("Edit")
  place(tab, "Belt", 3, 0)
  expect tab.is_enabled("Play")
}

test "a loop that's too short, or belts that meet head on, get just that fault" {
  set_time_limit(3m)
  (drawing, fault) = each(
    (" v<<\nI>S1>A", "A loop of 6 tiles is too short. It needs 8 or more."),
    ("  >>v\nI>1 >S>A\n  >>^", "Two belts meet head on."),
  )
  tab = open_mine(brisk_setup(drawing))
  tab.click("Edit")
  expect verdict(tab) == [fault]
}

test "a copy of each shift has no fault, and can be played" {
  set_time_limit(3m)
  shift = shifts[each(0..6)]
  tab = start_building("A copy of {shift.name}")
  expect verdict(tab) == [ready] and saved_design(tab).setup == design_of(shift).setup
  tab.click("Play")
  wait(500ms)
  expect tab.texts(css(".figures dd"))[0] == "0 of {shift.labels.size}"
}

test "Turn sets the way of a piece that isn't dragged, and a piece that can't be placed says why" {
  set_time_limit(3m)
  tab = start_building("An empty floor")
  tab.click("Turn, now east")
  place(tab, "Belt", 0, 0)
  place(tab, "Drop", 1, 0)
  tab.click(tile(1, 9))
  expect verdict(tab)[0] == "A drop takes two tiles, so it can't face the edge."
  expect saved_design(tab).setup.floor == floor_from("vs\n D")
}

test "two tabs that edit one depot each see the other's change, and can't undo it" {
  set_time_limit(3m)
  tab = open_mine(small_setup("I>S>A"))
  other = open_game()
  other.click("Mine")
  for each_tab in [tab, other] { each_tab.click("Edit") }
  place(tab, "Left post", 1, 0)
  wait(500ms)
  place(other, "Right post", 3, 0)
  wait(500ms)
  expect saved_design(tab).setup.floor == floor_from("ILSRA") and tab.is_disabled("Undo")
  tab.click("Menu")
  tab.click("Delete")
  tab.click("Delete it")
  wait(500ms)

  // The tab that's still editing it brings it back with its next change.
  other.click("Undo")
  wait(500ms)
  expect my_depots(tab) == ["Mine"] and saved_design(tab).setup.floor == floor_from("ILS>A")
}

// These are two tests so that they run side by side, since a tap takes half a second.
test "on an upright phone, a finger can put a piece on any tile, and drag out a belt" {
  set_time_limit(10m)
  expect_to_build_by_touch(375, 667)
}

test "on a phone that's on its side, a finger can put a piece on any tile, and drag out a belt" {
  set_time_limit(10m)
  expect_to_build_by_touch(667, 331)
}

fn expect_to_build_by_touch(width: Int, height: Int) {
  tab = start_building("An empty floor", has_touch_screen: true)
  resize(tab, width, height)
  area = tab.bounding_box(tile(0, 0))
  expect min(area.width, area.height) >= 24.0

  tab.finger_down(tile(0, 0), 8.0, 8.0)
  tab.finger_move(tile(3, 0), 8.0, 8.0)
  tab.finger_down(tile(9, 9), 8.0, 8.0, finger: 2)
  tab.finger_up(finger: 2)
  tab.finger_move(tile(3, 1), 8.0, 8.0)
  tab.finger_up()
  tab.finger_down(tile(5, 5), 8.0, 8.0)
  tab.cancel_touch()
  expect saved_design(tab).setup.floor == floor_from(">>>v\n   v")

  tab.tap("Turn, now east")
  for row in 0..10 {
    for column in 0..16 { tab.tap(tile(column, row)) }
  }

  expect saved_design(tab).setup.floor == floor_from("{"v".repeat(16)}\n".repeat(10))
}

test "the builder's buttons, floor, faults and settings fit every screen" {
  set_time_limit(5m)
  tab = open_mine(largest_setup(), has_touch_screen: each(false, true))
  tab.click("Edit")
  for (width, height) in screens {
    resize(tab, width, height)
    window = window_of(width, height)
    expect_apart_inside(tab.bounding_boxes(css(".builder button, [role=grid], .verdict")), window)
    expect not tab.overflows_horizontally(css("html, .builder button"))
    has_toggle = tab.is_visible("Settings")
    expect has_toggle == (width < 1280)
    if has_toggle { tab.click("Settings") }
    tab.type("Truck C leaves", "599")
    expect_apart_inside(tab.bounding_boxes(css(".builder button, .settings, .verdict")), window)
    expect not tab.overflows_horizontally(css("html, .settings"))
    tab.click("Belt")
  }
}

test "random clicks and keys don't break the builder" {
  set_time_limit(3m)
  start_building("A copy of Running late").run_random_steps(60)
}
