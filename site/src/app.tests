import test_tabs { css, open_tab, wait }

test "the thicket is printed on cream paper" with test_tabs {
  tab = open_tab("/")
  wait(100ms)
  corner = tab.color_at(css("canvas"), 640.0, 1.0)
  expect (corner.r, corner.g, corner.b) == (247, 240, 223)
}
