import test_tabs { css }
import ./testing/playing { drop_in }

test "the gauges, the advice and the pads fit a small phone, either way up" with test_tabs {
  set_time_limit(120s)
  tab = drop_in()
  for (width, height) in [(320, 600), (667, 360), (844, 390)] {
    tab.resize(width, height)
    boxes = tab.bounding_boxes(css(".slip, button"))
    for index, box in boxes {
      expect box.x >= 0.0 and box.x + box.width <= F64(width) and box.y + box.height <= F64(height)
      expect not boxes[..index].any(other => other.overlaps(box))
    }
  }
}
