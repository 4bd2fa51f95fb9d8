import test_tabs { BrowserTab, css, role, wait }

import ./helpers {
  figures, hurry_to_report, link_to, my_depots, open_game, open_mine, play_through, resize,
  saved_design, screens, start_building, start_linked, wait_for_report,
}
import ./rules/helpers as rules { small_setup }

with test_tabs

test "a link opens its depot, which plays to a report and saves nothing" {
  set_time_limit(3m)
  tab = open_game(address: link_to(small_setup("I>S>A")))
  expect tab.attribute("Gift", "aria-pressed") == "true"
  expect tab.texts(css(".linked p"))
    == ["2 boxes, 0 of them fragile, 5 seconds apart. Labels: 2 on top. Trucks: A 0:00 to 1:40."]
  tab.click("Start shift")
  expect tab.texts(css("h1 > *")) == ["Shared depot", "Gift"]
  wait_for_report(tab, 10s)
  expect figures(tab) == ["2 of 2", "475", "675"] and not tab.is_visible("Next shift")
  expect tab.stored_keys(:local).is_empty()
}

test "a link that's cut short, is nonsense or fails the check gets a message and the menu" {
  set_time_limit(3m)
  whole = link_to(small_setup("I>S>A"))
  (address, message) = each(
    (Text(whole[..whole.size - 10]), "cut short"),
    (Text("/#%ff%"), "can't be read"),
    (link_to(small_setup("I>S A")), "has a fault"),
  )
  tab = start_linked(small_setup("ISA"))
  tab.visit(address)
  wait(500ms)
  expect tab.has_text(role(:alert), message) and tab.count(css(".linked")) == 0
  expect tab.attribute("First day", "aria-pressed") == "true" and tab.is_visible("Start shift")

  // The message has gone by the next visit to the menu.
  for button in ["Start shift", "Pause", "Quit"] { tab.click(button) }
  expect tab.count(css(".alert")) == 0
}

test "a very long name fits every screen, and takes no room from the depot" {
  set_time_limit(3m)
  (short, long) = (start_linked(small_setup("ISA"), name: "A"), open_game(browser: "other"))
  long.visit(link_to(small_setup("ISA"), name: "W".repeat(300)))
  resize(long, 320, 568)
  expect not long.overflows_horizontally(css("html, .side-panel"))
  long.click("Start shift")
  for tab in [short, long] { tab.click("Pause") }
  for (width, height) in screens {
    for tab in [short, long] { resize(tab, width, height) }
    expect long.bounding_box(css(".stage")) == short.bounding_box(css(".stage"))
    expect not long.overflows_horizontally(css("html, header"))
  }
}

// Shares the depot that's showing, and returns the link without its host.
fn shared_address(tab: BrowserTab) -> Text {
  tab.click("Share")
  tab.click("Copy link")
  link = tab.value("Link")
  expect tab.copied() == link and tab.is_visible("Copied.") and link.starts_with("http")
  tab.click("Close")
  "/#{link.cut('#').1 else panic("the depot is after the #")}"
}

test "a shared depot arrives exactly, and is saved only when it's kept" {
  set_time_limit(5m)
  name = `Zoë's <b>#1 & "only"`
  mine = start_building("A copy of Handle with care")
  mine.type("Name", name)
  address = shared_address(mine)

  friend = open_game(address: address, browser: "friend")
  expect friend.texts(css(".linked .choice")) == [name] and my_depots(friend).is_empty()
  expect friend.texts(css(".linked p")) == [
    "10 boxes, 5 of them fragile, 8 seconds apart. Labels: 2 on top, 1 underneath, 2 on the left, "
      + "1 at the front, 2 on the right, 2 at the back. Trucks: A 0:00 to 2:30, B 0:00 to 2:00.",
  ]
  resize(friend, 568, 320)
  friend.click("Start shift")
  hurry_to_report(friend, 90s)
  friend.click("Menu")
  expect my_depots(friend).is_empty() and friend.stored_keys(:local).is_empty()
  friend.click("Keep")
  expect my_depots(friend) == [name] and saved_design(friend) == saved_design(mine)

  friend.visit(address[..address.size - 10])
  friend.reload()
  expect friend.has_text(role(:alert), "cut short") and my_depots(friend) == [name]
}

test "a link from the menu doesn't hold the depot's best" {
  set_time_limit(3m)
  tab = open_mine(small_setup("I>S>A"))
  play_through(tab)
  tab.click("Menu")
  expect my_depots(tab) == ["Mine 675"]
  expect shared_address(tab) == link_to(small_setup("I>S>A"), name: "Mine")
}

test "on a phone that's on its side, a link's depot or its message is in view" {
  set_time_limit(3m)
  (address, part) = each((link_to(small_setup("ISA")), ".linked .choice"), (Text("/#x"), ".alert"))
  tab = open_game(address: address)
  resize(tab, 667, 331)
  area = tab.bounding_box(css(part))
  expect area.y >= 0.0 and area.y + area.height <= tab.bounding_box("Start shift").y
}
