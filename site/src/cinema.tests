import test_tabs { BoundingBox, BrowserTab, TestColor, becomes_true, css, wait }

import ./helpers {
  canvas, expect_apart_inside, figures, finish_lazily, hurry_to_report, resize, screens,
  sideways_phones, start_linked, start_shift, wait_for_report, window_of,
}
import ./rules/design { Setup, Stay }
import ./rules/helpers as rules { brisk_setup, largest_setup, small_setup }

with test_tabs

const bar = "Replay"

// The canvas's colors on a coarse grid, the subtitle, and how far along the bar is.
data Sight { picture: List<TestColor>, subtitle: Text, progress: Int }

fn subtitle(tab: BrowserTab) -> Text { tab.texts(css(".subtitles p"))[0] }

// The ticks since the box came in.
fn progress(tab: BrowserTab) -> Int { tab.value(bar).to_int() else panic("a slider has a number") }

fn length(tab: BrowserTab) -> Int {
  tab.attribute(bar, "max")?.to_int() else panic("the slider has an end")
}

// A frame has to pass for the canvas to catch up.
fn sight_of(tab: BrowserTab) -> Sight {
  wait(250ms)
  area = tab.bounding_box(canvas)
  picture = List.filled_by(63, index => {
    tab.color_at(
      canvas,
      area.width * F64(index % 9 + 1) / 10.0,
      area.height * F64(index / 9 + 1) / 8.0,
    )
  })

  Sight { picture, subtitle: subtitle(tab), progress: progress(tab) }
}

// Box 2 fails its scan, and is lost at the bay ten seconds after it came in.
fn lazy_report() -> BrowserTab {
  tab = start_shift("First day")
  resize(tab, 900, 500)
  finish_lazily(tab)
  tab
}

test "a paused replay stands still until it's resumed" {
  set_time_limit(3m)
  tab = lazy_report()
  wait(1s)
  tab.click("Pause")
  paused = sight_of(tab)
  wait(10s)
  expect sight_of(tab) == paused
  tab.click("Resume")
  wait(3s)
  later = sight_of(tab)
  expect later.picture != paused.picture and later.progress != paused.progress
  expect later.subtitle == "The scanner takes a long look at some cardboard."
}

test "after a pause, Watch again or a box plays from the start, and so does the next shift" {
  set_time_limit(3m)
  tab = lazy_report()
  for target in ["Watch again", css("tr:nth-child(2) button"), css("tr:nth-child(3) button")] {
    wait(6s)
    tab.click("Pause")
    expect subtitle(tab) != "It slides in, full of hope."
    tab.click(target)
    expect subtitle(tab) == "It slides in, full of hope." and tab.is_visible("Pause")
  }

  tab.click("Pause")
  tab.click("Try again")
  expect tab.is_visible("Pause") and not tab.is_visible("Resume")
}

test "End shows what watching it through ends on, and a moment looks the same from either side" {
  set_time_limit(3m)
  tab = lazy_report()
  wait(3s)
  tab.click("Pause")
  (tick, watched) = (progress(tab), sight_of(tab))
  tab.click("Resume")
  wait(15s)
  ending = sight_of(tab)
  expect ending.progress == length(tab) and ending.subtitle.starts_with("It reaches a bay")
  tab.click("Pause")
  tab.type(bar, "{tick}")
  expect sight_of(tab) == watched
  tab.press_in(bar, "end")
  expect sight_of(tab) == ending and tab.is_visible("Resume")
  tab.click("Watch again")
  expect progress(tab) == 0 and tab.is_visible("Pause")
  tab.click("Pause")
  tab.type(bar, "{tick}")
  expect sight_of(tab) == watched
}

test "a smashed box is whole again after End and Home, and an arrow key moves five seconds" {
  set_time_limit(5m)
  tab = start_shift("Handle with care")
  resize(tab, 568, 320)
  hurry_to_report(tab, 80s)
  rows = tab.texts(css("td:last-child"))
  row = rows.find("Smashed") else panic("the drop is on the main line")
  tab.click(css("tr:nth-child({row + 1}) td button"))
  tab.click("Pause")
  opening = sight_of(tab)
  expect opening.progress == 0 and opening.subtitle == "It slides in, full of hope."
  tab.press_in(bar, "end")
  ending = sight_of(tab)
  expect ending.subtitle.starts_with("Smashed.") and ending.picture != opening.picture
  tab.press("right")
  expect sight_of(tab) == ending
  tab.press("left")
  expect progress(tab) == length(tab) - 5 * 120
  for key in ["home", "left"] {
    tab.press(key)
    expect sight_of(tab) == opening
  }

  tab.press("right")
  tab.press("right")
  expect progress(tab) == 10 * 120 and tab.is_visible("Resume")
  expect tab.attribute(bar, "aria-valuetext")?.starts_with("0:10 of ") == true
}

test "the remark on a fifth tumble serves for the sixth too" {
  set_time_limit(3m)
  tab = start_linked(brisk_setup("I>SeDeDeDeDeDeDA"))
  wait_for_report(tab, 20s)
  expect figures(tab)[2] == "1,035"
  expect tab.texts(css(".billing h2"))[0].starts_with("Box 1: ")
  expect tab.texts(css(".billing p"))[1] == "15 meters · 6 tumbles"
  tab.click("Pause")

  // A tile takes 80 ticks. The last three drops are 10, 12 and 14 tiles along, and the bay is 15.
  for (from, until, remark) in [
    (800, 960, "Four tumbles! The judges are on their feet."),
    (960, 1120, "Another tumble. It no longer remembers which way is up."),
    (1120, 1200, "Another tumble. It no longer remembers which way is up."),
    (1200, 1440, "Loaded. The customer need never know."),
  ] {
    for tick in [from, until - 1] {
      tab.type(bar, "{tick}")
      expect subtitle(tab) == remark
    }
  }
}

fn point_along_bar(tab: BrowserTab, part: F64) {
  area = tab.bounding_box(bar)
  tab.point_at(bar, 1.0 + (area.width - 2.0) * part, area.height / 2.0)
}

fn is_near_middle(tab: BrowserTab) -> Bool { (progress(tab) - length(tab) / 2).abs() < 20 }

test "dragged to its end and back, a replay plays on to the same fate, and changes no record" {
  set_time_limit(3m)
  tab = lazy_report()
  (rows, saved) = (tab.texts(css("td")), tab.stored(:local, "records"))

  // Box 1 got to its truck only because diverter 2 was flipped.
  tab.click(css("tr:nth-child(1) td button"))
  point_along_bar(tab, 0.0)
  tab.pointer_down()
  point_along_bar(tab, 1.0)
  expect progress(tab) == length(tab) and subtitle(tab).starts_with("Loaded.")
  point_along_bar(tab, 0.5)
  wait(2s)
  expect is_near_middle(tab) and subtitle(tab).starts_with("Beep!")

  // The pointer is let go away from the bar.
  tab.point_at(canvas, tab.bounding_box(canvas).width / 2.0, 20.0)
  tab.pointer_up()
  expect tab.is_visible("Pause") and becomes_true(6s, () => subtitle(tab).starts_with("Loaded."))
  wait(10s)
  expect figures(tab) == ["2 of 6", "0", "200"] and tab.name_of(css(".stars")) == "0 of 3 stars"
  expect tab.texts(css("td")) == rows and saved is not none
  expect tab.stored(:local, "records") == saved
  tab.click("Menu")
  expect tab.texts(css(".shifts button"))[0].ends_with("200")
}

test "a finger can press and drag the bar, which stays paused or playing" {
  set_time_limit(3m)
  tab = start_shift("First day", has_touch_screen: true)
  resize(tab, 375, 667)
  finish_lazily(tab)
  tab.tap("Pause")
  tab.tap(bar)
  wait(1s)
  expect is_near_middle(tab)
  tab.tap("Resume")
  area = tab.bounding_box(bar)
  tab.finger_down(bar, area.width / 2.0, area.height / 2.0)
  tab.finger_move(bar, 0.0, area.height / 2.0)
  wait(1s)
  expect progress(tab) == 0
  tab.finger_up()
  wait(1s)
  expect progress(tab) >= 120
}

test "a long subtitle and the replay's controls fit under its picture, on every screen" {
  set_time_limit(3m)
  tab = start_shift("First day", has_touch_screen: each(false, true))
  finish_lazily(tab)
  tab.press_in(bar, "end")
  for (width, height) in screens {
    resize(tab, width, height)
    strip = tab.bounding_box(css(".subtitles"))
    parts = tab.bounding_boxes(css(".subtitles p, .subtitles button"))
    expect_apart_inside(parts, BoundingBox { ..strip, x: 0.0, width: F64(width) })

    // This fails if the picture would get a press on the bar's upper half.
    tab.point_at(bar, 30.0, 2.0)
  }
}

test "on a small sideways phone, each box's replay has 45% of the height, from start to end" {
  set_time_limit(5m)
  tab = start_shift("Peak season", has_touch_screen: true)
  resize(tab, 568, 260)
  hurry_to_report(tab, 90s)
  for (width, height, least) in [(568, 260, 117.0), (568, 320, 144.0), (667, 331, 149.0)] {
    resize(tab, width, height)
    for contents in tab.texts(css("td button")) {
      tab.click(contents)
      for tick in [0, length(tab) / 2, length(tab)] {
        tab.type(bar, "{tick}")
        expect tab.bounding_box(canvas).height >= least
      }
    }
  }
}

// The words and the buttons are whole and in view, and only the bar lies on the picture, at its
// foot.
fn expect_replay_in_view(tab: BrowserTab, width: Int, height: Int) {
  parts = tab.bounding_boxes(css(".billing > *, canvas, .subtitles p, .subtitles button"))
  expect parts.size == 3 + 1 + 1 + 3
  expect_apart_inside(parts, window_of(width, height))
  (picture, slider) = (tab.bounding_box(canvas), tab.bounding_box(bar))
  expect picture.height >= 0.45 * F64(height)
  expect slider.y >= picture.y + 0.85 * picture.height and slider.y + slider.height <= F64(height)
  expect not tab.overflows_horizontally(css(".billing, .billing > *, .subtitles"))
}

test "on every sideways phone, a replay is in view whatever its box holds" {
  set_time_limit(10m)

  // Between them, these deal every sturdy thing and every fragile one.
  tab = start_linked(
    Setup { ..largest_setup(), fragile_count: each(0, 24) },
    has_touch_screen: true,
  )
  resize(tab, 568, 260)
  hurry_to_report(tab, 90s)
  longest_first = tab.texts(css("td button")).sorted_by(it => -it.size)
  expect longest_first.size == 24
  for (width, height) in sideways_phones {
    resize(tab, width, height)
    for contents in longest_first[..if height == 260 { 24 } else { 3 }] {
      tab.click(contents)
      expect_replay_in_view(tab, width, height)
    }
  }
}

test "on every sideways phone, a replay is in view throughout, with the longest of summaries" {
  set_time_limit(10m)

  // The boxes go round for eight minutes, and then wait for their truck.
  setup = Setup {
    ..small_setup("I>>>SLRv\n   ^   s\n   ^   D\n   ^<<<1eDS>A"),
    label_counts: [0, 0, 0, 0, 0, 2],
    stays: List.filled(3, Stay { arrives: 595, leaves: 600 }),
  }

  tab = start_linked(setup, has_touch_screen: true)
  resize(tab, 568, 260)
  tab.click("2×")
  wait(4m)
  tab.press("1")
  wait_for_report(tab, 70s)
  expect tab.texts(css(".billing p"))[1].split_text(" · ").list().size == 5
  tab.click("Pause")
  for (width, height) in sideways_phones {
    resize(tab, width, height)
    for eighth in 0..=8 {
      tab.type(bar, "{length(tab) * eighth / 8}")
      expect_replay_in_view(tab, width, height)
    }
  }
}
