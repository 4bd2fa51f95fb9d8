// Whether a player can see what they're steering.
import test_tabs { BoundingBox, BrowserTab, css, wait }
import vectors { vec2 }

import ./helpers { advice, canvas, overview_of, resize, screens, start_linked, start_shift }
import ./picture/camera { Camera, Pixel, Point, along, middle_of, point, point_at, upward }
import ./picture/pose { box_size }
import ./rules/depot { Depot }
import ./rules/grid { Cell }
import ./rules/helpers as rules { brisk_setup, run_for }
import ./rules/plan { Plan }
import ./rules/shifts { first_day, peak_season, shifts }

with test_tabs

// Where these elements are on the canvas.
fn areas_of(tab: BrowserTab, selector: Str) -> List<BoundingBox> {
  stage = tab.bounding_box(canvas)
  tab.bounding_boxes(css(selector))
    .map(it => BoundingBox { ..it, x: it.x - stage.x, y: it.y - stage.y })
}

fn is_inside(at: Pixel, area: BoundingBox) -> Bool {
  area.x < at.x < area.x + area.width and area.y < at.y < area.y + area.height
}

// The middle of each of a box's faces, any of which could have its label.
fn face_middles(camera: Camera, ground: Point) -> List<Pixel> {
  [point(1.0, 0.0, 0.0), point(0.0, 1.0, 0.0), upward(1.0)].flat_map(axis => {
    [-1.0, 1.0].map(sign => camera.project(ground + (upward(1.0) + axis * sign) * box_size / 2.0))
  })
}

test "on a phone that's on its side, the numbers 3, 4 and 5 don't cover the boxes beside them" {
  set_time_limit(3m)
  tab = start_shift("Peak season")
  resize(tab, 667, 331)
  (camera, badges) = (overview_of(tab, peak_season), areas_of(tab, ".diverter span"))

  // With no flips, box 1 passes those diverters in these seconds.
  var depot = Depot(peak_season, 0)
  run_for(edit depot, 9)
  for _ in 0..5 {
    run_for(edit depot, 1)
    for rider in depot.traffic.riders {
      for at in face_middles(camera, point_at(rider.at)) {
        expect not badges[2..5].any(badge => is_inside(at, badge))
      }
    }
  }
}

// Places along every belt, ten to a tile.
fn places_on_belts(plan: Plan) -> List<Point> {
  var places = List<Point>()
  for cell, tile in plan.tiles {
    for exit in tile.exits {
      for tenth in 1..=10 {
        places.push(middle_of(cell) + along(exit) * F64(tenth) / 10.0)
      }
    }
  }

  places
}

test "each diverter's badge is in view and nearest to it, and covers no other and no box's face" {
  set_time_limit(5m)
  shift = shifts[each(0..6)]
  (tab, plan) = (start_shift(shift.name), Plan(shift.sketch))
  for (width, height) in screens {
    resize(tab, width, height)
    (camera, stage) = (overview_of(tab, shift), tab.bounding_box(canvas))
    faces = places_on_belts(plan).flat_map(it => face_middles(camera, it))
    badges = areas_of(tab, ".diverter span")
    for index, badge in badges {
      expect not faces.any(at => is_inside(at, badge))
      expect not badges[..index].any(other => other.overlaps(badge))
      expect badge.x >= 0.0 and badge.x + badge.width <= stage.width
      expect badge.y >= 0.0 and badge.y + badge.height <= stage.height
      middle = middle_of_area(badge)
      nearest =
        plan.diverters().min_by(it => (camera.project(middle_of(it.cell)) - middle).length())
      expect nearest?.number == index + 1
    }
  }
}

fn middle_of_area(area: BoundingBox) -> Pixel {
  vec2(area.x + area.width / 2.0, area.y + area.height / 2.0)
}

// Whether a diverter shows an arrow that points at this tile. The page lies over the canvas, so no
// box can hide an element, and `hover` fails if another element does.
fn points_at(tab: BrowserTab, camera: Camera, number: Int, tile: Cell) -> Bool {
  arrow = css("#diverter-{number} svg")
  tab.hover(arrow)
  angle = tab.attribute(arrow, "style")?.strip_prefix("rotate: ")?.strip_suffix("rad;")?.to_float()
    else panic("an arrow points right until it's rotated")
  way = camera.project(middle_of(tile)) - middle_of_area(areas_of(tab, "#diverter-{number}")[0])
  (vec2(angle.cos(), angle.sin()) - way.normalize_or_zero()).length() < 0.02
}

test "with a box on diverter 3, it's seen to point at diverter 4, and after a flip at bay A" {
  set_time_limit(3m)
  (width, height) = each((1280, 800), (375, 667))
  tab = start_shift("Peak season")
  wait(9500ms)
  tab.click("Pause")
  resize(tab, width, height)
  camera = overview_of(tab, peak_season)

  // The top of box 1 hides the dark turntable.
  at = camera.project(point(13.18, 2.18, box_size))
  expect tab.color_at(canvas, at.x, at.y).r > 200
  expect points_at(tab, camera, 3, Cell { column: 13, row: 4 })
  tab.press("3")
  expect points_at(tab, camera, 3, Cell { column: 15, row: 2 })
}

test "every diverter shows an arrow along the belt that it's set to, however the depot is turned" {
  set_time_limit(5m)
  shift = shifts[each(0..6)]
  tab = start_shift(shift.name)
  tab.click("Pause")
  var plan = Plan(shift.sketch)
  for (width, height) in [(568, 320), (320, 568)] {
    resize(tab, width, height)
    camera = overview_of(tab, shift)

    // No diverter has more than three exits.
    for _ in 0..3 {
      for diverter in plan.diverters() {
        expect points_at(tab, camera, diverter.number, diverter.cell.next(diverter.exit))
        tab.press("{diverter.number}")
        expect plan.flip(diverter.number)
      }
    }
  }
}

test "a diverter with no tile ahead starts out pointing right, and flips to the left and back" {
  set_time_limit(3m)
  tab = start_linked(brisk_setup("   >>>A\nI>S1\n   >>>B"))
  tab.click("Diverter 1, pointing south")
  tab.click("Diverter 1, pointing north")
  expect tab.is_visible("Diverter 1, pointing south")
}

test "the box that the advice is about shows its number, and N moves that on" {
  set_time_limit(3m)
  tab = start_shift("First day")
  wait(13500ms)
  tab.click("Pause")
  camera = overview_of(tab, first_day)

  // Box 1 is 21 tiles along, on the belt that goes back, and box 2 is six.
  for (name, ground) in [("Box 1", point(4.0, 5.0, 0.0)), ("Box 2", point(6.0, 2.0, 0.0))] {
    expect advice(tab)[0].starts_with("{name}.") and tab.texts(css(".box-number")) == [name]
    expect camera.tiles_between(middle_of_area(areas_of(tab, ".box-number")[0]), ground) < 1.5
    expect not tab.overflows_horizontally(css(".box-number"))
    tab.press("n")
  }

  tab.click("Quit")
  expect tab.count(css(".box-number")) == 0
}
