import test_tabs { css }
import ./testing/boxes { expect_to_fit, window_box }
import ./testing/playing { drop_in }

test "the gauges, the advice and the pads fit a small phone, either way up" with test_tabs {
  set_time_limit(120s)
  tab = drop_in()
  for (width, height) in [(320, 600), (667, 360), (844, 390)] {
    tab.resize(width, height)
    expect_to_fit(tab.bounding_boxes(css(".slip, button")), window_box(width, height))
  }
}
