import test_tabs { css, open_tab, wait }

with test_tabs

test "the depot is drawn in the middle of the canvas" {
  tab = open_tab("/")
  wait(100ms)
  canvas = tab.bounding_box(css("canvas"))
  expect tab.color_at(css("canvas"), canvas.width / 2.0, canvas.height / 2.0).a == 255
  expect tab.color_at(css("canvas"), 2.0, 2.0).a == 0
}
