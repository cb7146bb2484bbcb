import test_tabs { css, open_tab }

test "the thicket is printed on cream paper" with test_tabs {
  corner = open_tab("/").color_at(css("canvas"), 640.0, 1.0)
  expect (corner.r, corner.g, corner.b) == (247, 240, 223)
}
