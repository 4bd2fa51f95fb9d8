// The diverters' buttons and badges: whether they can be seen and pressed, and what they hide.
import test_tabs { BoundingBox, BrowserTab, css, wait }
import vectors { vec2 }

import ./helpers {
  areas_of, canvas, middle_of_area, overview_of, resize, screens, start_linked, start_shift,
}
import ./picture/camera { Camera, Pixel, Point, along, middle_of, point, point_at, upward }
import ./picture/pose { box_size }
import ./rules/depot { Depot }
import ./rules/grid { Cell }
import ./rules/helpers as rules { brisk_setup, largest_setup, run_for }
import ./rules/plan { Plan }
import ./rules/shifts { peak_season, shifts }

with test_tabs

fn is_inside(at: Pixel, area: BoundingBox) -> Bool {
  area.x < at.x < area.x + area.width and area.y < at.y < area.y + area.height
}

// The middle of each of a box's faces, any of which could have its label.
fn face_middles(camera: Camera, ground: Point) -> List<Pixel> {
  [point(1.0, 0.0, 0.0), point(0.0, 1.0, 0.0), upward(1.0)].flat_map(axis => {
    [-1.0, 1.0].map(sign => camera.project(ground + (upward(1.0) + axis * sign) * box_size / 2.0))
  })
}

test "on a phone that's on its side, the badges 3, 4 and 5 don't cover the boxes beside them" {
  set_time_limit(3m)
  tab = start_shift("Peak season")
  resize(tab, 667, 331)
  (camera, badges) = (overview_of(tab, peak_season), areas_of(tab, ".diverter span"))

  // With no flips, box 1 passes those diverters in these seconds.
  var depot = Depot(peak_season, 0)
  run_for(edit depot, 9)
  for _ in 0..5 {
    run_for(edit depot, 1)
    for rider in depot.traffic.riders {
      for at in face_middles(camera, point_at(rider.at)) {
        expect not badges[2..5].any(badge => is_inside(at, badge))
      }
    }
  }
}

// Places along every belt, ten to a tile.
fn places_on_belts(plan: Plan) -> List<Point> {
  var places = List<Point>()
  for cell, tile in plan.tiles {
    for exit in tile.exits {
      for tenth in 1..=10 {
        places.push(middle_of(cell) + along(exit) * F64(tenth) / 10.0)
      }
    }
  }

  places
}

test "each diverter's badge is in view and nearest to it, and covers no other and no box's face" {
  set_time_limit(5m)
  shift = shifts[each(0..6)]
  (tab, plan) = (start_shift(shift.name), Plan(shift.sketch))
  for (width, height) in screens {
    resize(tab, width, height)
    (camera, stage) = (overview_of(tab, shift), tab.bounding_box(canvas))
    faces = places_on_belts(plan).flat_map(it => face_middles(camera, it))
    badges = areas_of(tab, ".diverter span")
    for index, badge in badges {
      expect not faces.any(at => is_inside(at, badge))
      expect not badges[..index].any(other => other.overlaps(badge))
      expect badge.x >= 0.0 and badge.x + badge.width <= stage.width
      expect badge.y >= 0.0 and badge.y + badge.height <= stage.height
      middle = middle_of_area(badge)
      nearest =
        plan.diverters().min_by(it => (camera.project(middle_of(it.cell)) - middle).length())
      expect nearest?.number == index + 1
    }
  }
}

// Whether a diverter shows an arrow that points at this tile. The page lies over the canvas, so no
// box can hide an element, and `hover` fails if another element does.
fn points_at(tab: BrowserTab, camera: Camera, number: Int, tile: Cell) -> Bool {
  arrow = css("#diverter-{number} svg")
  tab.hover(arrow)
  angle = tab.attribute(arrow, "style")?.strip_prefix("rotate: ")?.strip_suffix("rad;")?.to_float()
    else panic("an arrow points right until it's rotated")
  way = camera.project(middle_of(tile)) - middle_of_area(areas_of(tab, "#diverter-{number}")[0])
  (vec2(angle.cos(), angle.sin()) - way.normalize_or_zero()).length() < 0.02
}

test "with a box on diverter 3, it's seen to point at diverter 4, and after a flip at bay A" {
  set_time_limit(3m)
  (width, height) = each((1280, 800), (375, 667))
  tab = start_shift("Peak season")
  wait(9500ms)
  tab.click("Pause")
  resize(tab, width, height)
  camera = overview_of(tab, peak_season)

  // The top of box 1 hides the dark turntable.
  at = camera.project(point(13.18, 2.18, box_size))
  expect tab.color_at(canvas, at.x, at.y).r > 200
  expect points_at(tab, camera, 3, Cell { column: 13, row: 4 })
  tab.press("3")
  expect points_at(tab, camera, 3, Cell { column: 15, row: 2 })
}

test "every diverter shows an arrow along the belt that it's set to, however the depot is turned" {
  set_time_limit(5m)
  shift = shifts[each(0..6)]
  tab = start_shift(shift.name)
  tab.click("Pause")
  var plan = Plan(shift.sketch)
  for (width, height) in [(568, 320), (320, 568)] {
    resize(tab, width, height)
    camera = overview_of(tab, shift)

    // No diverter has more than three exits.
    for _ in 0..3 {
      for diverter in plan.diverters() {
        expect points_at(tab, camera, diverter.number, diverter.cell.next(diverter.exit))
        tab.press("{diverter.number}")
        expect plan.flip(diverter.number)
      }
    }
  }
}

test "a diverter with no tile ahead starts out pointing right, and flips to the left and back" {
  set_time_limit(3m)
  tab = start_linked(brisk_setup("   >>>A\nI>S1\n   >>>B"))
  tab.click("Diverter 1, pointing south")
  tab.click("Diverter 1, pointing north")
  expect tab.is_visible("Diverter 1, pointing south")
}

fn diverter_names(tab: BrowserTab, count: Int) -> List<Text> {
  List.filled_by(count, index => tab.name_of(css("#diverter-{index + 1}")))
}

fn expect_one_flip(tab: BrowserTab, number: Int, count: Int, press: fn()) {
  before = diverter_names(tab, count)
  press()
  for index, name in diverter_names(tab, count) {
    expect (name != before[index]) == (index + 1 == number)
  }
}

test "on a phone that's on its side, a tap flips one diverter during a pause" {
  set_time_limit(3m)
  (width, height) = each((667, 331), (568, 320))
  tab = start_shift("Peak season")
  resize(tab, width, height)
  tab.tap("Pause")
  for number in 1..=6 {
    expect_one_flip(tab, number, 6, () => tab.tap(css("#diverter-{number}")))
  }
}

test "in the largest depot on a phone, a tap on each diverter or its badge flips that one alone" {
  set_time_limit(5m)
  (width, height) = each((375, 667), (667, 331))
  tab = start_linked(largest_setup(), has_touch_screen: true)
  resize(tab, width, height)
  tab.tap("Pause")
  for number in 1..=9 {
    for target in ["#diverter-{number}", "#diverter-{number} span"] {
      expect_one_flip(tab, number, 9, () => tab.tap(css(target)))
    }
  }
}

test "a press on the foot of a diverter's badge doesn't flip the diverter below" {
  set_time_limit(3m)
  tab = start_shift("Peak season")
  resize(tab, 667, 375)
  (stage, badge) = (tab.bounding_box(css(".stage")), tab.bounding_box(css("#diverter-3 span")))
  tab.point_at(css(".stage"), badge.x + badge.width * 0.7, badge.y + badge.height * 0.85 - stage.y)
  tab.pointer_down()
  tab.pointer_up()
  expect tab.is_visible("Diverter 4, pointing south")
    and tab.is_visible("Diverter 3, pointing east")
}

// `point_at` fails if anything else would get a press there. A badge may hide part of another,
// since the player can see that.
fn expect_badges_in_reach(tab: BrowserTab) {
  badges = tab.bounding_boxes(css(".diverter span"))
  for index, badge in badges {
    for (across, down) in [(0.2, 0.2), (0.8, 0.2), (0.2, 0.85), (0.8, 0.85)] {
      (x, y) = (badge.width * across, badge.height * down)
      spot = BoundingBox { x: badge.x + x - 1.0, y: badge.y + y - 1.0, width: 2.0, height: 2.0 }
      if badges.count(it => it.overlaps(spot)) == 1 {
        tab.point_at(css("#diverter-{index + 1} span"), x, y)
      }
    }
  }
}

test "nothing covers a diverter or its badge during a pause, in any shift on any screen" {
  set_time_limit(10m)
  tab = start_shift(shifts[each(0..6)].name)
  tab.click("Pause")
  for (width, height) in screens {
    resize(tab, width, height)
    notice = tab.bounding_box(css(".paused"))
    expect not tab.bounding_boxes(css(".diverter, header button")).any(it => it.overlaps(notice))
    expect_badges_in_reach(tab)
  }
}
