// Outlines for the press to fill or stroke.
import browser
import math { tau }
import ./spot { Spot }

pub fn oval(center: Spot, across: F64, down: F64) -> Path2D {
  shape = Path2D()
  shape.ellipse(center.x, center.y, across, down, 0, 0, tau)
  shape
}

pub fn circle(center: Spot, radius: F64) -> Path2D { oval(center, radius, radius) }

pub fn line(spots: [Spot]) -> Path2D {
  shape = Path2D()
  for spot in spots { shape.line_to(spot.x, spot.y) }
  shape
}

pub fn box(from: Spot, to: Spot) -> Path2D {
  shape = Path2D()
  shape.rect(from.x, from.y, to.x - from.x, to.y - from.y)
  shape
}

pub fn enlarged(outline: Str, scale: F64) -> Path2D {
  shape = Path2D()
  shape.add_path(Path2D(outline), a: scale, d: scale)
  shape
}

// A line through `spine` whose width changes evenly from one end to the other.
pub fn tapered(spine: [Spot], first_width: F64, last_width: F64) -> Path2D {
  last = spine.size - 1
  var one_side = List<Spot>(), other_side = List<Spot>()
  for index, spot in spine {
    width = first_width + (last_width - first_width) * F64(index) / F64(last)
    offset = (spine[min(index + 1, last)] - spine[max(index - 1, 0)]).normal() * (width / 2.0)
    one_side.push(spot + offset)
    other_side.push(spot - offset)
  }

  line(one_side + other_side.reversed())
}

// Adds a pointed leaf to `shape`. It's about `plumpness` times as wide as it's long.
pub fn add_leaf(shape: Path2D, stalk: Spot, angle: F64, length: F64, plumpness: F64) {
  rib = Spot.polar(angle, length)
  tip = stalk + rib
  one_side = stalk + rib * 0.42 + rib.normal() * (length * plumpness)
  other_side = stalk + rib * 0.42 - rib.normal() * (length * plumpness)
  shape.move_to(stalk.x, stalk.y)
  shape.quadratic_curve_to(one_side.x, one_side.y, tip.x, tip.y)
  shape.quadratic_curve_to(other_side.x, other_side.y, stalk.x, stalk.y)
}
