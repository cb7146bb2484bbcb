// Helpers for the tests that measure the page's layout.
import test_tabs { BoundingBox }

pub fn window_box(width: Int, height: Int) -> BoundingBox {
  BoundingBox { x: 0.0, y: 0.0, width: F64(width), height: F64(height) }
}

pub fn is_level_with(inner: BoundingBox, outer: BoundingBox) -> Bool {
  outer.y <= inner.y and inner.y + inner.height <= outer.y + outer.height
}

pub fn is_within_sides(inner: BoundingBox, outer: BoundingBox) -> Bool {
  outer.x <= inner.x and inner.x + inner.width <= outer.x + outer.width
}

// Every box is inside all four edges of the frame, and none overlaps another.
pub fn expect_to_fit(boxes: [BoundingBox], frame: BoundingBox) {
  for index, box in boxes {
    expect is_within_sides(box, frame) and is_level_with(box, frame)
    expect not boxes[..index].any(other => other.overlaps(box))
  }
}
