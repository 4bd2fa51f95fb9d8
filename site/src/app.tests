import test_tabs { wait }

import ./helpers { clocks, figures, open_game, start_shift }

with test_tabs

test "with the truck's diverter left open, a scanned box is loaded and an unread one is lost" {
  set_time_limit(3m)
  tab = start_shift("First day")
  expect figures(tab) == ["0 of 6", "0", "5", "0"]
  tab.click("Diverter 2, pointing south")
  expect tab.is_visible("Diverter 2, pointing east")
  wait(11s)
  expect figures(tab) == ["1 of 6", "0", "4", "100"]
  wait(10s)
  expect figures(tab) == ["1 of 6", "1", "3", "100"]
}

test "a pause stops the clock but not the diverters, and a restart resets both" {
  set_time_limit(3m)
  tab = start_shift("First day")
  wait(2s)
  tab.click("Pause")
  tab.click("Diverter 1, pointing east")
  wait(3s)
  expect clocks(tab) == ["2:13"] and tab.is_visible("Diverter 1, pointing north")
  tab.click("Restart")
  wait(1500ms)
  expect clocks(tab) == ["2:14"] and tab.is_visible("Diverter 1, pointing east")
  tab.click("Pause")
  tab.click("Quit")
  expect tab.is_visible("Start shift") and not tab.is_visible("Diverter 1, pointing east")
}

test "muting lasts through a reload" {
  set_time_limit(3m)
  tab = start_shift("First day")
  expect tab.attribute("Mute", "aria-pressed") == "false"
  tab.click("Mute")
  tab.reload()
  tab.click("Start shift")
  expect tab.attribute("Mute", "aria-pressed") == "true"
}

test "random clicks and keys don't break the page" {
  set_time_limit(3m)
  open_game().run_random_steps(60)
}
