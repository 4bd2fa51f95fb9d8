import test_tabs { wait }

import ./helpers { advice, clocks, open_game, start_shift }

with test_tabs

test "a number flips its diverter once, however long it's held" {
  set_time_limit(3m)
  tab = start_shift("First day")
  tab.key_down("1")
  tab.key_repeat("1")
  tab.key_up("1")
  tab.press("5")
  expect tab.is_visible("Diverter 1, pointing north")
    and tab.is_visible("Diverter 2, pointing south")
}

test "Space starts a shift and then pauses it, without flipping the diverter that was just clicked" {
  set_time_limit(3m)
  tab = open_game()
  tab.press("space")
  tab.press("space")
  expect tab.is_visible("Resume")
  tab.click("Diverter 1, pointing east")
  tab.press("space")
  expect tab.is_visible("Pause") and tab.is_visible("Diverter 1, pointing north")
}

test "N goes through the boxes and back to the first" {
  set_time_limit(3m)
  tab = start_shift("Peak season")
  wait(7s)
  tab.press("n")
  expect advice(tab)[0].starts_with("Box 2.")
  tab.press("n")
  expect advice(tab)[0].starts_with("Box 1.")
}

test "the instructions pause the shift, and keep its keys from it" {
  set_time_limit(3m)
  tab = start_shift("First day")
  tab.press("?")
  tab.press("1")
  wait(3s)
  tab.click("Got it")
  expect clocks(tab) == ["2:15"] and tab.is_visible("Resume")
  expect tab.is_visible("Diverter 1, pointing east")
}

test "a shift waits while its tab is hidden" {
  set_time_limit(3m)
  tab = start_shift("First day")
  tab.hide()
  wait(1m)
  tab.show()
  wait(2s)
  expect clocks(tab) == ["2:15"] and tab.is_visible("Resume")
}
