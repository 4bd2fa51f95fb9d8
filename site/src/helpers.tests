import json
import test_tabs { BoundingBox, BrowserTab, TestColor, becomes_true, css, open_blank_tab, wait }
import vectors { vec2 }

import ./picture/building { landmarks }
import ./picture/camera { Camera, Pixel, fitting, point }
import ./rules/design { Design, Setup }
import ./rules/helpers as rules { roundabout_setup }
import ./rules/link { code_of }
import ./rules/plan { Plan }
import ./rules/shelf { Shelf }
import ./rules/shifts { Shift, first_day }

pub const canvas = css("canvas")

// Phones upright and on their sides, a tablet, a small window and a laptop.
pub const screens = [
  (320, 568), (375, 667), (568, 320), (667, 331), (844, 340), (700, 900), (900, 500), (1280, 800),
]

// Phones on their sides, with and without the browser's own bars.
pub const sideways_phones = [
  (568, 260), (568, 320), (640, 360), (667, 331), (667, 375), (740, 360), (844, 340), (932, 430),
]

// Four frames a second is the fewest at which the game keeps up with the clock.
pub fn open_game(
  has_touch_screen: Bool = false,
  address: Str = "/",
  browser: Str = "tab",
) -> BrowserTab {
  tab = open_blank_tab(browser: browser)
  if has_touch_screen { tab.add_touch_screen() }
  tab.visit(address)
  tab.set_frame_rate(4)
  tab
}

pub fn start_shift(name: Str, has_touch_screen: Bool = false) -> BrowserTab {
  tab = open_game(has_touch_screen: has_touch_screen)
  tab.click(name)
  tab.click("Start shift")
  wait(500ms)
  tab
}

pub fn link_to(setup: Setup, name: Str = "Gift") -> Text { "/#{code_of(Design { name, setup })}" }

pub fn start_linked(
  setup: Setup,
  name: Str = "Gift",
  has_touch_screen: Bool = false,
) -> BrowserTab {
  tab = open_game(has_touch_screen: has_touch_screen, address: link_to(setup, name: name))
  tab.click("Start shift")
  wait(500ms)
  tab
}

// Opens the menu in a browser that has this depot, called "Mine", and chooses it.
pub fn open_mine(setup: Setup, has_touch_screen: Bool = false) -> BrowserTab {
  var shelf = Shelf()
  _ = shelf.add(Design { name: "Mine", setup })
  tab = open_game(has_touch_screen: has_touch_screen)
  tab.store(:local, "depots", json.encode(shelf))
  tab.click("Mine")
  wait(500ms)
  tab
}

pub fn tile(column: Int, row: Int) -> Text { css("#tile-{column}-{row}") }

// Starts a new depot from "An empty floor", or from "A copy of" something.
pub fn start_building(from: Str, has_touch_screen: Bool = false) -> BrowserTab {
  tab = open_game(has_touch_screen: has_touch_screen)
  tab.click("Build a depot")
  tab.click(from)
  wait(500ms)
  tab
}

pub fn verdict(tab: BrowserTab) -> List<Text> { tab.texts(css(".verdict :is(p, li)")) }

// The depot that the browser saved last.
pub fn saved_design(tab: BrowserTab) -> Design {
  shelf = json.try_decode<Shelf>(tab.stored(:local, "depots") else "") else panic("there's none")
  shelf.depots.values().last()?.design else panic("there's none")
}

pub fn resize(tab: BrowserTab, width: Int, height: Int) {
  tab.resize(width, height)
  wait(500ms)
}

pub fn window_of(width: Int, height: Int) -> BoundingBox {
  BoundingBox { x: 0.0, y: 0.0, width: F64(width), height: F64(height) }
}

// Each part is wholly inside the frame, and no two overlap.
pub fn expect_apart_inside(parts: [BoundingBox], frame: BoundingBox) {
  for index, part in parts {
    expect part.x >= frame.x and part.x + part.width <= frame.x + frame.width
    expect part.y >= frame.y and part.y + part.height <= frame.y + frame.height
    expect not parts[..index].any(it => it.overlaps(part))
  }
}

// The camera by which the canvas shows this shift.
pub fn overview_of(tab: BrowserTab, shift: Shift) -> Camera {
  area = tab.bounding_box(canvas)
  fitting(landmarks(Plan(shift.sketch)), vec2(area.width, area.height))
}

// Each of the player's depots, as its name and then any points.
pub fn my_depots(tab: BrowserTab) -> List<Text> { tab.texts(css(".depots .choice")) }

pub fn wait_for_report(tab: BrowserTab, limit: Duration) {
  expect becomes_true(limit, () => tab.is_visible("Try again"))
}

pub fn hurry_to_report(tab: BrowserTab, limit: Duration) {
  tab.click("2×")
  wait_for_report(tab, limit)
}

// Plays a depot that needs no flips and is over in seconds.
pub fn play_through(tab: BrowserTab) {
  tab.click("Start shift")
  wait_for_report(tab, 10s)
}

pub fn advice(tab: BrowserTab) -> List<Text> { tab.texts(css(".watched p")) }
pub fn clocks(tab: BrowserTab) -> List<Text> { tab.texts(css(".departures span")) }
pub fn counts(tab: BrowserTab) -> List<Text> { tab.texts(css(".count-in-words")) }
pub fn figures(tab: BrowserTab) -> List<Text> { tab.texts(css(".figures dd")) }

// The report's cells under this heading.
pub fn column(tab: BrowserTab, heading: Str) -> List<Text> {
  place = tab.texts(css("th")).find(heading) else panic("there's no such column")
  tab.texts(css("td:nth-child({place + 1})"))
}

// Opens the way to the truck and does nothing else, so just the two boxes that come label side up
// are loaded.
pub fn finish_lazily(tab: BrowserTab) {
  tab.click("Diverter 2, pointing south")
  hurry_to_report(tab, 40s)
}

// Where the canvas shows a point of the first shift's depot.
pub fn pixel_in_first_day(tab: BrowserTab, x: F64, y: F64, z: F64) -> Pixel {
  overview_of(tab, first_day).project(point(x, y, z))
}

pub fn color_in_first_day(tab: BrowserTab, x: F64, y: F64, z: F64) -> TestColor {
  at = pixel_in_first_day(tab, x, y, z)
  tab.color_at(canvas, at.x, at.y)
}

// Where these elements are on the canvas.
pub fn areas_of(tab: BrowserTab, selector: Str) -> List<BoundingBox> {
  stage = tab.bounding_box(canvas)
  tab.bounding_boxes(css(selector))
    .map(it => BoundingBox { ..it, x: it.x - stage.x, y: it.y - stage.y })
}

pub fn middle_of_area(area: BoundingBox) -> Pixel {
  vec2(area.x + area.width / 2.0, area.y + area.height / 2.0)
}

// No time has passed in the shift when this returns.
pub fn start_mine(setup: Setup) -> BrowserTab {
  tab = open_mine(setup)
  tab.click("Start shift")
  tab
}

// Opens a link to the roundabout, and pauses it at 30 seconds with all four boxes going round.
pub fn pause_roundabout(has_touch_screen: Bool = false) -> BrowserTab {
  tab = start_linked(roundabout_setup(), has_touch_screen: has_touch_screen)

  // The page's first deal has A's boxes before B's, which would leave nothing to sort.
  tab.click("Pause")
  tab.click("Restart")
  tab.press("1")
  wait(30s)
  tab.click("Pause")
  tab
}

// The letters of the roundabout's boxes, in order, as the advice gives them.
pub fn letters_carried(tab: BrowserTab) -> List<Text> {
  var letters = List<Text>()
  for number in 1..=4 {
    said = advice(tab)[0].strip_prefix("Box {number}. Needs truck ") else panic("it's scanned")
    letters.push(said.replace(".", ""))
    tab.press("n")
  }

  letters
}
