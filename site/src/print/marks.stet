// Prints a ring on each pink tip that leads on, a star round it if that depends on the chick's
// weight, and a cross where each twig would give way.
import browser
import math { pi }
import ../branch { Water, whole }
import ../thicket { Thicket }
import ./press { Ink, Press }
import ./shapes { circle, enlarged, line }
import ./spot { Spot }

// A ring is the mark that a printer uses to line up two inks. At its natural size, a mark is
// `across` of the print's pixels wide.
pub table Mark | across: F64 | outline: Str {
  ring         | 26.0        | "M-13 0a13 13 0 1 0 26 0a13 13 0 1 0 -26 0M0 -19v9M0 19v-9M-19 0h9M19 0h-9"
  cross        | 14.0        | "M-7 -7L7 7M7 -7L-7 7"
}

const star_points = 8

// The marks that are in the window. A link joins a ring to the hold that it stands for.
pub type Marks {
  links: List<(Spot, Spot)> = [],
  placed: List<(Mark, Spot)> = [],
  pub readonly starred: List<Spot> = [],
}

// Prints them all at their natural size.
pub fn draw(press: Press, thicket: Thicket, water: Water) {
  marks = Marks.in_view(press, thicket, water)
  marks.draw_rings_and_crosses(press, _ => 1.0)
  for at in marks.starred {
    star = Star(at, 27.0, 1.0)
    star.draw_outline(press)
    star.fill(press)
  }
}

pub fn Marks.in_view(press: Press, thicket: Thicket, water: Water) -> Marks {
  tangle = thicket.tangle
  var marks = Marks {}
  for index, branch in tangle.branches {
    limit = branch.limit(water)
    end = Spot.from_point(branch.pink(limit, water))
    if not press.shows(end, 40.0) { continue }
    if limit < whole {
      marks.placed.push((:cross, end))
    } else if tangle.way_on(index, water) is some(hold) {
      marks.links.push((end, Spot.from_point(tangle.branches[hold.branch].teal(hold.along))))
      marks.placed.push((:ring, end))
      if not thicket.steady_tips[index] { marks.starred.push(end) }
    }
  }

  marks
}

pub fn Marks.draw_rings_and_crosses(self, press: Press, scale_of: fn(Mark) -> F64) {
  for (tip, hold) in @links { press.stroke(:both, 2.6, line([tip, hold])) }

  // Marks can overlap, so all of their rims of paper go down before any ink.
  for (ink, width) in [(Ink.paper, 6.0), (Ink.both, 2.6)] {
    for (mark, at) in @placed {
      scale = scale_of(mark)
      press.placed(
        at,
        1.0,
        0.0,
        () => press.stroke(ink, width * scale, enlarged(mark.outline, scale)),
      )
    }
  }
}

pub type Star { at: Spot, scale: F64, shape: Path2D }

// Its points are `reach` from its middle, before it's enlarged by `scale` to suit its ring.
pub fn Star.new(at: Spot, reach: F64, scale: F64) -> Star {
  shape = line(List.filled_by(2 * star_points, corner => {
    radius = if corner % 2 == 0 { reach } else { 14.0 }
    at + Spot.polar(pi * F64(corner) / F64(star_points), radius * scale)
  }))

  shape.close_path()
  Star { at, scale, shape }
}

pub fn Star.draw_outline(self, press: Press) { press.stroke(:both, 2.0 * @scale, @shape) }

// The inside of the ring is left clear, so that the tip still shows through.
pub fn Star.fill(self, press: Press) {
  press.sparing(circle(@at, 10.0 * @scale), () => press.fill(:both, @shape))
}
