// The stems and fronds behind the climb. There are hundreds and they never move, so they're printed
// once, on a sheet of their own.
import browser
import math { pi }
import random { Rng }
import ../branch { Branch }
import ../tangle { Tangle }
import ./camera { Camera }
import ./press { Ink, Press }
import ./shapes { add_leaf, tapered }
import ./spot { Spot }

const sheet_width = 2200.0

// This keeps the tallest thicket's sheet within the 16 million pixels that a phone allows a canvas.
const finest_zoom = 1.3

pub type Greenery { sheet: Press, screen: Spot }

// The sheet is made for a window of size `screen`, so that its grain matches the rest of the print.
pub fn Greenery.around(tangle: Tangle, press: Press, screen: Spot) -> Greenery? {
  top = Spot.from_point(tangle.nest()).y
  zoom = min(Camera.following(Spot {}, screen).zoom, finest_zoom)
  var sheet = try press.with_new_canvas(), rng = random.new(tangle.nest().y)
  size = Spot(sheet_width, 400.0 - top)
  sheet.load_sheet(Camera { center: Spot(0.0, 20.0 - size.y / 2.0), zoom }, size * zoom, 1.0)
  for branch in tangle.branches {
    if branch.wood != :root { draw_stem(sheet, edit rng, branch) }
  }

  for side in [-1.0, 1.0] {
    draw_hedge(sheet, edit rng, side * 600.0, top - 60.0, :teal_faint)
    draw_hedge(sheet, edit rng, side * 760.0, top + 60.0, :pink_half)
    draw_hedge(sheet, edit rng, side * 750.0, top - 120.0, :teal_half)
    draw_hedge(sheet, edit rng, side * 810.0, top + 120.0, :teal)
  }

  Greenery { sheet, screen }
}

pub fn Greenery.suits(self, screen: Spot) -> Bool { @screen == screen }

pub fn Greenery.draw(self, press: Press) { press.paste(@sheet) }

// Each branch grows from a pale stem that stands in the river.
fn draw_stem(press: Press, edit rng: Rng, branch: Branch) {
  base = Spot.from_point(branch.base)
  lean = -F64(branch.heading()) * (30.0 + 50.0 * rng.float())
  wavelength = 130.0 + 120.0 * rng.float()
  height = 20.0 - base.y
  spine = List.filled_by(33, index => {
    drop = height * (F64(index) / 32.0).powi(2)
    base + Spot(lean * (1.0 - (-drop / 35.0).exp() + 0.4 * (drop / wavelength).sin()), drop)
  })

  press.fill(:teal_faint, tapered(spine, 13.0, 18.0 + height / 90.0))
  for joint in [6, 11, 16, 24] {
    side = if rng.chance(0.5) { 1.0 } else { -1.0 }
    press.fill(:teal_faint, frond(edit rng, spine[joint], side, 100.0))
  }
}

// A trunk at `x`, with fronds on both sides of it all the way up to `top`.
fn draw_hedge(press: Press, edit rng: Rng, x: F64, top: F64, ink: Ink) {
  var trunk = List<Spot>(), y = 30.0
  while y > top {
    at = Spot(x + 22.0 * (y / 170.0 + x).sin(), y)
    side = if trunk.size % 2 == 0 { 1.0 } else { -1.0 }
    press.fill(ink, frond(edit rng, at, side, 170.0))
    trunk.push(at)
    y -= 60.0 + 60.0 * rng.float()
  }

  press.fill(ink, tapered(trunk, 30.0, 5.0))
}

// A curling rib with a pair of leaflets at each joint.
fn frond(edit rng: Rng, stalk: Spot, side: F64, shortest: F64) -> Path2D {
  shape = Path2D()
  length = shortest + 80.0 * rng.float()
  var at = stalk, angle = -pi / 2.0 + side * (0.3 + 0.6 * rng.float())
  for joint in 0..9 {
    add_leaf(shape, at, angle, length / 4.5, 0.12)
    at = at + Spot.polar(angle, length / 10.0)
    angle += side * 0.11
    leaflet = length * (0.14 + 0.17 * (F64(joint + 1) * 0.33).sin())
    for spread in [-0.85, 0.85] { add_leaf(shape, at, angle + spread, leaflet, 0.2) }
  }

  shape
}
