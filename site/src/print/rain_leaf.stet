// Prints the rain-filled leaves, each on a stalk that arches over its branch.
import browser
import ../tangle { Tangle }
import ./brood { Brood }
import ./press { Press }
import ./spot { Spot }

const bowl = "M-40 -6C-30 28 22 30 50 -14Q8 4 -40 -6Z"
const rain = "M-36 -5C-22 -24 24 -26 44 -11Q8 12 -36 -5Z"
const veins = "M-34 0Q6 20 42 -7M-16 7l-3 -7M0 8l0 -8M16 6l3 -8M-14 7l6 8M4 8l8 6"
const glint = "M-18 -12q10 -5 20 -4"

pub fn draw_all(press: Press, tangle: Tangle, brood: Brood, time: F64) {
  grips = brood.birds().filter_map(bird => bird.chick.grip())
  for index, branch in tangle.branches {
    leaf = branch.leaf else continue
    under = brood.wood_at(tangle, index, leaf)
    root = brood.wood_at(tangle, index, max(leaf - 800, 0))
    var nearness = 0.0
    for grip in grips {
      if grip.branch != index { continue }
      nearness = max(1.0 - F64((grip.along - leaf).abs()) / 900.0, nearness)
    }

    tilt = min(nearness * 1.4, 0.8) + 0.05 * (time * 1.7 + F64(index)).sin()
    draw(press, root, under, F64(branch.heading()), tilt)
  }
}

// Where a leaf's water pours from, for a chick with its feet here.
pub fn lip_over(feet: Spot) -> Spot { feet + Spot(0.0, -84.0) }

fn draw(press: Press, root: Spot, under: Spot, facing: F64, tilt: F64) {
  center = under + Spot(-22.0 * facing, -104.0)
  back = Spot.polar(tilt, -38.0)
  stalk = Path2D()
  stalk.move_to(root.x, root.y)
  stalk.quadratic_curve_to(
    center.x - 70.0 * facing,
    center.y + 10.0,
    center.x + back.x * facing,
    center.y + back.y - 4.0,
  )
  press.stroke(:teal_half, 4.0, stalk)
  press.placed(center, facing, tilt, () => {
    press.fill_outlined(:teal_half, Path2D(rain))
    press.stroke(:paper, 2.5, Path2D(glint))
    press.fill_outlined(:both, Path2D(bowl))
    press.stroke(:teal, 1.8, Path2D(veins))
  })
}
