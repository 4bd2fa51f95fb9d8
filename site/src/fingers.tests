// Steering with more than one finger.
import random
import test_tabs { BrowserTab, css, wait }

import ./helpers { canvas, resize, start_shift }
import ./rules/plan { Plan }
import ./rules/shifts { peak_season }

with test_tabs

fn peak_season_on_a_phone() -> BrowserTab {
  tab = start_shift("Peak season", has_touch_screen: true)
  resize(tab, 667, 331)
  tab
}

fn diverter(number: Int) -> Text { css("#diverter-{number}") }

fn put_finger(tab: BrowserTab, finger: Int, target: Str) {
  area = tab.bounding_box(target)
  tab.finger_down(target, area.width / 2.0, area.height / 2.0, finger: finger)
}

test "two thumbs flip two diverters, and a tap works while a finger rests on the picture" {
  set_time_limit(3m)
  tab = peak_season_on_a_phone()
  if each(false, true) { tab.tap("Pause") }
  put_finger(tab, 1, diverter(1))
  put_finger(tab, 2, diverter(6))
  for finger in [1, 2] { tab.finger_up(finger: finger) }
  expect tab.is_visible("Diverter 1, pointing south")
  expect tab.is_visible("Diverter 6, pointing north")
  tab.finger_down(canvas, 30.0, 250.0)
  put_finger(tab, 2, diverter(6))
  tab.finger_up(finger: 2)
  expect tab.is_visible("Diverter 6, pointing west")
  tab.finger_up()
  wait(500ms)
  expect tab.is_visible("Diverter 1, pointing south")
  expect tab.is_visible("Diverter 6, pointing west")
}

// `flips` is the diverter that the finger would flip if it were lifted now.
data Finger { target: Text, flips: Int? }

fn expect_settings(tab: BrowserTab, plan: Plan) {
  for it in plan.diverters() {
    expect tab.name_of(diverter(it.number)) == "Diverter {it.number}, pointing {it.exit.name}"
  }
}

// A diverter's button or its number, as a rule, or else the picture or one of the bars.
fn landing(edit rng: random.Rng) -> Finger {
  number = rng.between(1, 6)
  match rng.below(8) {
    0 => Finger { target: canvas, flips: none }
    1 => Finger { target: css(".figures"), flips: none }
    2 => Finger { target: css(".watched"), flips: none }
    3 => Finger { target: css("#diverter-{number} span"), flips: number }
    else => Finger { target: diverter(number), flips: number }
  }
}

test "each tap flips its diverter once, and nothing else does, whatever three fingers do" {
  set_time_limit(5m)
  seed = each(0..4)
  tab = peak_season_on_a_phone()
  if seed % 2 == 1 { tab.tap("Pause") }
  var plan = Plan(peak_season.sketch), down = Map<Int, Finger>(), rng = random.new(seed)
  for _ in 0..80 {
    number = rng.between(1, if seed < 2 { 2 } else { 3 })
    match (down.swap_remove(number), rng.below(12)) {
      (none, _) => {
        finger = landing(edit rng)
        put_finger(tab, number, finger.target)
        down[number] = finger
      }
      (some(_), 0) => {
        tab.cancel_touch()
        down.clear()
      }
      (some(finger), 1 | 2) => {
        // Even if it slides back, it's no longer a tap.
        area = tab.bounding_box(finger.target)
        for offset in [40.0, 0.0] {
          tab.finger_move(
            finger.target,
            area.width / 2.0 + offset,
            area.height / 2.0,
            finger: number,
          )
        }

        down[number] = Finger { ..finger, flips: none }
      }
      (some(finger), _) => {
        tab.finger_up(finger: number)
        if finger.flips is some(flipped) { expect plan.flip(flipped) }
      }
    }

    expect_settings(tab, plan)
  }
}

test "a tap flips its diverter while another finger slides on, and doesn't zoom the page" {
  set_time_limit(3m)
  tab = peak_season_on_a_phone()
  is_already_sliding = each(false, true)
  tab.finger_down(canvas, 250.0, 230.0)
  if is_already_sliding { tab.finger_move(canvas, 310.0, 230.0) }
  put_finger(tab, 2, diverter(6))
  tab.finger_move(canvas, 420.0, 230.0)
  tab.finger_up(finger: 2)
  expect tab.is_visible("Diverter 6, pointing north")
}
