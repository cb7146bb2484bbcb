import test_tabs { css, role, wait }
import ./testing/boxes { expect_to_fit, window_box }
import ./testing/playing { clock, drop_in, hold, open_game }

test "the gauges, the advice and the pads fit a small phone, either way up" with test_tabs {
  set_time_limit(120s)
  tab = drop_in()
  for (width, height) in [(320, 600), (667, 360), (844, 390)] {
    tab.resize(width, height)
    expect_to_fit(tab.bounding_boxes(css(".slip, button")), window_box(width, height))
  }
}

test "the time is marked as late from 15 seconds before dusk" with test_tabs {
  set_time_limit(120s)
  tab = drop_in()
  tab.resize(390, 700, pixel_ratio: 0.25)
  hold(tab, "left", 200ms)
  wait(54700ms)
  expect clock(tab) == "Dusk in 0:16" and tab.texts(css(".late")) == []
  wait(200ms)
  expect tab.texts(css(".late")) == ["Dusk in 0:15"]
}

test "the first wild thicket of each series opens with its advice and its daylight" with test_tabs {
  set_time_limit(120s)
  (title, advice, time) = each(
    ("8. Wild Thicket", "This one grew by itself. There is a way up, as always.", "3:00"),
    ("Deep 4. Wild Tangle", "This one grew by itself. There are three ways up, as always.", "2:40"),
  )
  tab = open_game()
  tab.click("Thickets")
  tab.click(css(".picker li span", text: title))
  expect tab.texts(role(:status)) == [advice] and clock(tab) == "Dusk in {time}"
}
