import test_tabs { BrowserTab, TestColor, css, wait }

import ./helpers { canvas, finish_lazily, resize, start_shift }

with test_tabs

const bar = css("[aria-label=Replay]")

// The canvas's colors on a coarse grid, the subtitle, and how far along the bar is.
data Sight { picture: List<TestColor>, subtitle: Text, progress: Text }

fn subtitle(tab: BrowserTab) -> Text { tab.texts(css(".subtitles p"))[0] }

// A frame has to pass for the canvas to catch up.
fn sight_of(tab: BrowserTab) -> Sight {
  wait(250ms)
  area = tab.bounding_box(canvas)
  picture = List.filled_by(63, index => {
    tab.color_at(
      canvas,
      area.width * F64(index % 9 + 1) / 10.0,
      area.height * F64(index / 9 + 1) / 8.0,
    )
  })

  Sight { picture, subtitle: subtitle(tab), progress: tab.attribute(bar, "value") else "" }
}

// Box 2 fails its scan, and is lost at the bay ten seconds after it came in.
fn lazy_report() -> BrowserTab {
  tab = start_shift("First day")
  resize(tab, 900, 500)
  finish_lazily(tab)
  tab
}

test "a paused replay stands still until it's resumed" {
  set_time_limit(3m)
  tab = lazy_report()
  wait(1s)
  tab.click("Pause")
  paused = sight_of(tab)
  wait(10s)
  expect sight_of(tab) == paused
  tab.click("Resume")
  wait(3s)
  later = sight_of(tab)
  expect later.picture != paused.picture and later.progress != paused.progress
  expect later.subtitle == "The scanner takes a long look at some cardboard."
}

test "after a pause, Watch again or a box plays from the start, and so does the next shift" {
  set_time_limit(3m)
  tab = lazy_report()
  for target in ["Watch again", css("tr:nth-child(2) button"), css("tr:nth-child(3) button")] {
    wait(6s)
    tab.click("Pause")
    expect subtitle(tab) != "It slides in, full of hope."
    tab.click(target)
    expect subtitle(tab) == "It slides in, full of hope." and tab.is_visible("Pause")
  }

  tab.click("Pause")
  tab.click("Try again")
  expect tab.is_visible("Pause") and not tab.is_visible("Resume")
}
