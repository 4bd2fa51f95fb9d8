import json
import test_tabs { css, wait }

import ./helpers {
  figures, link_to, my_depots, open_game, open_mine, play_through, wait_for_report,
}
import ./rules/design { Design }
import ./rules/helpers as rules { brisk_setup, small_setup }
import ./rules/shelf { Shelf }

with test_tabs

// This is what the game saved before it had a builder.
const old_records =
  `{"bests":[{"shift":1,"stars":3,"points":905},{"shift":4,"stars":1,"points":700}]}`

test "Keep adds a depot with no best, which then earns its own, and the shifts' bests stay" {
  set_time_limit(3m)
  tab = open_game(address: link_to(small_setup("I>S>A")))
  tab.store(:local, "records", old_records)
  play_through(tab)
  tab.click("Keep")
  expect my_depots(tab) == ["Gift"] and tab.address() == "/" and tab.count(css(".linked")) == 0
  play_through(tab)
  tab.reload()
  expect my_depots(tab) == ["Gift 675"] and tab.count(css(".depots .earned")) == 3
  expect tab.stored(:local, "records") == old_records
  expect tab.texts(css(".shifts small")) == ["905", "", "", "700", "", ""]
}

test "opening and playing the link to a depot that I have leaves mine alone, and Keep adds another" {
  set_time_limit(3m)
  tab = open_game(address: link_to(small_setup("I>S>A")))
  tab.click("Keep")
  before = tab.stored(:local, "depots")
  tab.visit(link_to(small_setup("I>S>A")))
  play_through(tab)
  tab.click("Menu")
  expect before is not none and tab.stored(:local, "depots") == before
  tab.click("Keep")
  expect my_depots(tab) == ["Gift", "Gift"]
}

test "deleting a depot asks first, and takes it off every tab's menu" {
  set_time_limit(3m)
  tab = open_game(address: link_to(small_setup("ISA"), name: "First"))
  tab.click("Keep")
  other = open_game(address: link_to(small_setup("ISA"), name: "Second"))
  other.click("Keep")
  other.click("First")
  tab.click("Delete")
  tab.click("Cancel")
  expect my_depots(tab) == ["First", "Second"]
  tab.click("Delete")
  tab.click("Delete it")
  wait(500ms)
  for each_tab in [tab, other] {
    expect my_depots(each_tab) == ["Second"]
    expect each_tab.attribute("First day", "aria-pressed") == "true"
  }
}

test "playing a depot as it was before another tab changed it leaves that tab's best alone" {
  set_time_limit(3m)
  tab = open_mine(brisk_setup("I>S>A"))
  play_through(tab)
  other = open_game()
  other.click("Mine")
  other.click("Edit")
  other.type("Labels on top", "6")
  other.click("Play")
  wait_for_report(other, 30s)
  expect figures(other)[2] == "1,420"
  tab.click("Try again")
  wait_for_report(tab, 10s)
  expect figures(tab)[2] == "1,075"
  for each_tab in [tab, other] {
    each_tab.click("Menu")
    expect my_depots(each_tab) == ["Mine 1,420"]
    each_tab.reload()
    expect my_depots(each_tab) == ["Mine 1,420"]
  }
}

test "a result counts if another tab only renames the depot during the shift" {
  set_time_limit(3m)
  tab = open_mine(brisk_setup("I>S>A"))
  other = open_game()
  other.click("Mine")
  other.click("Edit")
  tab.click("Start shift")
  other.type("Name", "Renamed")
  wait_for_report(tab, 10s)
  tab.click("Menu")
  expect my_depots(tab) == ["Renamed 1,075"]
}

test "a result doesn't count if the depot changes during the shift, even unheard by this tab" {
  set_time_limit(3m)
  tab = open_mine(brisk_setup("I>S>A"))
  tab.click("Start shift")
  var shelf = Shelf()
  _ = shelf.add(Design { name: "Mine", setup: small_setup("I>S>A") })
  tab.store(:local, "depots", json.encode(shelf), is_heard: each(true, false))
  wait_for_report(tab, 10s)
  expect json.try_decode<Shelf>(tab.stored(:local, "depots") else "") == shelf
}

// People's browsers hold text like this, so it has to go on being read and written as it is.
const line_setup = `{"floor":{"marks":"I>S>A`
  + " ".repeat(155)
  + `"},"label_counts":[2,0,0,0,0,0],"fragile_count":0,"seconds_between_boxes":3,"stays":[`
  + `{"arrives":0,"leaves":180},{"arrives":0,"leaves":180},{"arrives":0,"leaves":180}]}`

const unnamed_and_its_copy = `{"depots":[[1,{"design":{"name":"   ","setup":`
  + line_setup
  + `},"earned":{"setup":`
  + line_setup
  + `,"stars":3,"points":1075}}],[2,{"design":{"name":"Copy of Unnamed depot","setup":`
  + line_setup
  + `}}]],"next_id":3}`

test "a depot with a blank name is listed as unnamed, with its best, and its copy has none" {
  set_time_limit(3m)
  tab = open_mine(brisk_setup("I>S>A"))
  play_through(tab)
  tab.click("Edit")
  tab.type("Name", "   ")
  for button in ["Menu", "Build a depot", "A copy of Unnamed depot", "Menu"] { tab.click(button) }
  expect my_depots(tab) == ["Unnamed depot 1,075", "Copy of Unnamed depot"]
  expect tab.stored(:local, "depots") == unnamed_and_its_copy
}

test "depots and a best that an earlier version saved open as they were" {
  set_time_limit(3m)
  tab = open_game()
  tab.store(:local, "depots", unnamed_and_its_copy)
  tab.reload()
  expect my_depots(tab) == ["Unnamed depot 1,075", "Copy of Unnamed depot"]
  expect tab.count(css(".depots .earned")) == 3
}
