// The parts of the print that can't be climbed: stems, fronds, the sun and the river.
import browser
import math { pi }
import random { Rng }
import ../branch { Branch }
import ../tangle { Tangle }
import ./press { Ink, Press }
import ./shapes { add_leaf, box, circle, line, tapered }
import ./spot { Spot, scatter }

// A plant's outline is cut once, and printed whenever it's within `radius` of the window.
type Plant { shape: Path2D, ink: Ink, at: Spot, radius: F64 }

pub type Scenery { plants: List<Plant> = [] }

pub fn Scenery.around(tangle: Tangle) -> Scenery {
  top = Spot.from_point(tangle.nest()).y
  var rng = random.new(tangle.nest().y), scenery = Scenery {}
  for branch in tangle.branches {
    if branch.wood != :root { scenery.plant_stem(edit rng, branch) }
  }

  for side in [-1.0, 1.0] {
    scenery.plant_hedge(edit rng, side * 600.0, top + 120.0, :teal_faint)
    scenery.plant_hedge(edit rng, side * 760.0, top + 200.0, :pink_half)
    scenery.plant_hedge(edit rng, side * 750.0, top + 60.0, :teal_half)
    scenery.plant_hedge(edit rng, side * 810.0, top + 160.0, :teal)
  }

  scenery
}

// Each branch grows from a pale stem that stands in the river.
fn Scenery.plant_stem(edit self, edit rng: Rng, branch: Branch) {
  base = Spot.from_point(branch.base)
  lean = -F64(branch.heading()) * (30.0 + 50.0 * rng.float())
  wavelength = 130.0 + 120.0 * rng.float()
  height = 20.0 - base.y
  spine = List.filled_by(33, index => {
    drop = height * (F64(index) / 32.0).powi(2)
    base + Spot(lean * (1.0 - (-drop / 35.0).exp() + 0.4 * (drop / wavelength).sin()), drop)
  })

  stem = tapered(spine, 13.0, 18.0 + height / 90.0)
  @plants.push(Plant { shape: stem, ink: :teal_faint, at: base, radius: height })
  for joint in [6, 11, 16, 24] {
    @plant_frond(
      edit rng,
      spine[joint],
      if rng.chance(0.5) { 1.0 } else { -1.0 },
      100.0,
      :teal_faint,
    )
  }
}

// Plants a trunk at `x`, with fronds on both sides of it all the way up to `top`.
fn Scenery.plant_hedge(edit self, edit rng: Rng, x: F64, top: F64, ink: Ink) {
  var trunk = List<Spot>(), y = 30.0
  while y > top {
    at = Spot(x + 22.0 * (y / 170.0 + x).sin(), y)
    side = if trunk.size % 2 == 0 { 1.0 } else { -1.0 }
    @plant_frond(edit rng, at, side, 170.0, ink)
    trunk.push(at)
    y -= 60.0 + 60.0 * rng.float()
  }

  @plants.push(Plant { shape: tapered(trunk, 30.0, 5.0), ink, at: trunk[0], radius: -top })
}

fn Scenery.plant_frond(edit self, edit rng: Rng, at: Spot, side: F64, shortest: F64, ink: Ink) {
  length = shortest + 80.0 * rng.float()
  shape = frond(at, -pi / 2.0 + side * (0.3 + 0.6 * rng.float()), side * 0.11, length)
  @plants.push(Plant { shape, ink, at, radius: length + 50.0 })
}

// A curling rib with a pair of leaflets at each joint.
fn frond(stalk: Spot, first_angle: F64, curl: F64, length: F64) -> Path2D {
  shape = Path2D()
  var at = stalk, angle = first_angle
  for joint in 0..9 {
    add_leaf(shape, at, angle, length / 4.5, 0.12)
    at = at + Spot.polar(angle, length / 10.0)
    angle += curl
    leaflet = length * (0.14 + 0.17 * (F64(joint + 1) * 0.33).sin())
    for spread in [-0.85, 0.85] { add_leaf(shape, at, angle + spread, leaflet, 0.2) }
  }

  shape
}

pub fn Scenery.draw(self, press: Press) {
  for plant in @plants {
    if press.shows(plant.at, plant.radius) { press.fill(plant.ink, plant.shape) }
  }
}

// The sun sinks down the window and the sky flushes, as `lateness` goes from 0 to 1 at dusk.
pub fn draw_sky(press: Press, lateness: F64) {
  size = press.bottom_right - press.top_left
  radius = min(size.x, size.y) * 0.15
  sun = press.top_left + Spot(size.x * 0.72, size.y * (0.27 + 0.85 * lateness))
  press.fill(:pink_faint, circle(sun, radius))
  press.fill(:pink_faint, circle(sun, radius * 0.78))
  for band in 1..=2 {
    edge = press.bottom_right.y - size.y * (lateness * 2.2 - 0.6 * F64(band))
    if edge < press.bottom_right.y + 20.0 {
      press.fill(:pink_faint, below_wave(press, edge, 16.0, 170.0, F64(band)))
    }
  }
}

// The river hides whatever is under it. `time` is in seconds.
pub fn draw_river(press: Press, time: F64) {
  if press.bottom_right.y < -10.0 { return }
  surface = below_wave(press, 0.0, 3.0, 26.0, time * 1.6)
  press.fill(:paper, surface)
  press.fill(:teal_half, surface)
  press.fill(:teal_half, below_wave(press, 42.0, 5.0, 44.0, -time))
  press.fill(:teal, below_wave(press, 104.0, 7.0, 60.0, time * 0.7))
  press.fill(:pink_half, below_wave(press, 160.0, 8.0, 75.0, -time * 0.5))
  glints = Path2D()
  for index in 0..90 {
    x = (scatter(index) * 3000.0 + time * (8.0 + 14.0 * scatter(index + 300))).floor_mod(3000.0)
    y = 16.0 + 220.0 * scatter(index + 100).powi(2)
    glints.move_to(x - 1500.0, y)
    glints.line_to(x - 1486.0 + 40.0 * scatter(index + 200), y)
  }

  press.stroke(:paper, 2.0, glints)
}

// All of the window that's below a wavy line.
fn below_wave(press: Press, level: F64, swell: F64, stretch: F64, phase: F64) -> Path2D {
  (left, right) = (press.top_left.x - 2.0, press.bottom_right.x + 2.0)
  bottom = max(press.bottom_right.y, level) + swell
  crest = List.filled_by(81, index => {
    x = left + (right - left) * F64(index) / 80.0
    Spot(x, level + swell * (x / stretch + phase).sin())
  })

  line(crest + [Spot(right, bottom), Spot(left, bottom)])
}
