// Checks that the bars at the top and the bottom of the page don't hide what the camera frames.
import random
import test_tabs { BrowserTab, css, open_blank_tab, wait }
import ../branch { sodden, whole }
import ../plan { Plan }
import ../storeys { Storey }
import ../testing/inks { ink_in_window }

fn open_on_phone(width: Int, height: Int, thicket: Str) -> BrowserTab {
  tab = open_blank_tab()
  tab.add_touch_screen()
  tab.resize(width, height)
  tab.visit("/")
  tab.set_frame_rate(10)
  tab.click("Thickets")
  tab.click(thicket)
  wait(5s)
  tab
}

// The chick floats with its head and back out of the water, so those show if the river does.
fn expect_river_above_bottom_bar(tab: BrowserTab) {
  middle = tab.bounding_box(css("canvas")).width / 2.0
  boxes = tab.bounding_boxes(css("footer .slip, footer button"))
  edge = boxes.map(box => box.y).min() else panic("the bottom bar is empty")
  reds = List.filled_by(9, step => tab.color_at(css("canvas"), middle - F64(step), edge - 1.0).r)

  // Bare paper has 247 of red, and the river about half as much.
  expect reds.sum() / reds.size < 170
}

// The nest is the highest thing that's printed in the middle of the map.
fn expect_nest_below_top_bar(tab: BrowserTab) {
  middle = tab.bounding_box(css("canvas")).width / 2.0
  bar = tab.bounding_box(css("header"))
  var nest = 0.0
  while ink_in_window(tab, middle, nest) == :paper { nest += 1.0 }
  expect nest > bar.y + bar.height
}

test "on a small phone, the advice doesn't hide the chick" with test_tabs {
  set_time_limit(120s)
  expect_river_above_bottom_bar(open_on_phone(320, 568, "1. Fresh Out"))
}

test "on a small phone, the gauges don't hide the top of the map" with test_tabs {
  set_time_limit(120s)
  tab = open_on_phone(320, 568, "7. The Whole Tangle")
  tab.click("Map")
  wait(2s)
  expect_nest_below_top_bar(tab)
}

test "in a window of any size, the bars leave the chick and the whole map in sight" with test_tabs {
  set_time_limit(240s)

  // One has advice that can take three lines, and the other is the tallest lesson.
  tab = open_on_phone(390, 700, each("2. The Thinnest Twig", "7. The Whole Tangle"))
  var rng = random.new(1)
  var sizes: List<(Int, Int)> = [(320, 454), (375, 553), (480, 320), (568, 320), (641, 570)]
  for _ in 0..4 { sizes.push((rng.between(360, 1000), rng.between(400, 800))) }
  for (width, height) in sizes {
    tab.resize(width, height)
    wait(1500ms)
    expect_river_above_bottom_bar(tab)
    tab.press("m")
    wait(2s)

    // In a shorter window the bars are beside the map, which map.tests checks at these sizes.
    if height > 480 {
      expect_river_above_bottom_bar(tab)
      expect_nest_below_top_bar(tab)
    }

    tab.press("m")
  }
}

test "no branch reaches beyond the width that the camera allows for" {
  for branch in Plan { storeys: Storey.all, width: 108 }.grow().branches {
    for along in 0..=whole by 500 {
      for point in [branch.teal(along), branch.pink(along, sodden)] {
        expect Spot.from_point(point).x.abs() <= half_width
      }
    }
  }
}
