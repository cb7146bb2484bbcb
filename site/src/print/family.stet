// Prints the nest, the parents who are waiting beside it, and the hawk.
import browser
import ../tangle { Tangle }
import ./press { Press }
import ./shapes { add_leaf, circle, oval }
import ./spot { Area, Spot, scatter }

// How many seconds into a scene the hawk passes over the nest.
pub const hawk_strikes = 1.2

// How far along the nest's branch the parents stand.
const outer_perch = 9600
const inner_perch = 7400

const shared_spread = 1.3

// A parent faces right, with its feet at the origin.
const tail = "M-14 -46L-92 22Q-84 46 -58 48L-2 -20Z"
const tail_band = "M-85 21Q-78 38 -58 40"
const body = "M16 -104C8 -80 -22 -78 -34 -40C-36 -14 -6 -6 14 -16C40 -32 34 -66 30 -102Z"
const breast = "M29 -92C33 -62 38 -34 13 -18C20 -40 14 -66 24 -92Z"
const wing = "M8 -68C-16 -76 -38 -46 -52 -8C-16 -14 16 -34 8 -68Z"
const wing_bars = "M-2 -58Q-10 -40 -28 -28M-14 -56Q-20 -44 -30 -38M2 -46Q-6 -30 -24 -21"
const legs = "M-6 -14V-3l-7 3m7 -3l7 3M8 -16V-3l-4 3m4 -3l8 3"
const beak = "M9 -7Q23 -6 24 6L9 8Z"
const eyelid = "M-3 -8H10V-1.5H-3Z"

const hawk = "M62 0L46 -10L26 -12C34 -50 14 -104 -18 -132L-16 -108L-32 -122L-26 -96L-42 -106L-32 -80L-44 -84C-26 -56 -22 -32 -26 -10L-84 -24Q-94 0 -84 24L-26 10C-22 32 -26 56 -44 84L-32 80L-42 106L-26 96L-32 122L-16 108L-18 132C14 104 34 50 26 12L46 10Z"

// This holds the nest, the chick or the chicks in it, and both parents from crest to tail.
pub fn area(tangle: Tangle, is_shared: Bool) -> Area {
  half = if is_shared { 70.0 * shared_spread } else { 70.0 }
  nest = Spot.from_point(tangle.nest())
  perch = Spot.from_point(tangle.branches[tangle.nest_branch()].teal(outer_perch))
  Area {
    top_left: Spot(min(perch.x - 95.0, nest.x - half), perch.y - 176.0),
    bottom_right: Spot(max(perch.x + 95.0, nest.x + half), nest.y + 30.0),
  }
}

// The parents turn their heads to keep an eye on the chick, which is at `chick`.
pub fn draw_parents(press: Press, tangle: Tangle, chick: Spot, time: F64) {
  branch = tangle.branches[tangle.nest_branch()]
  facing = -F64(branch.heading())
  for along in [outer_perch, inner_perch] {
    at = Spot.from_point(branch.teal(along)) + Spot(0.0, -4.0)
    if not press.shows(at, 200.0) { continue }
    sight = chick - at + Spot(0.0, 70.0)
    gaze = sight.y.atan2(sight.x.abs()) * 0.5 + 0.05 * (time + F64(along)).sin()
    press.placed(at, facing, 0.0, () => draw_parent(press, gaze))
  }
}

fn draw_parent(press: Press, gaze: F64) {
  press.fill_outlined(:both, Path2D(tail))
  press.stroke(:paper, 5.0, Path2D(tail_band))
  press.stroke(:both, 3.5, Path2D(legs))
  press.fill_outlined(:both, Path2D(body))
  press.fill_outlined(:pink_half, Path2D(breast))
  press.fill_outlined(:pink, Path2D(wing))
  press.stroke(:paper, 2.0, Path2D(wing_bars))
  press.placed(Spot(24.0, -110.0), 1.0, gaze, () => draw_head(press))
}

fn draw_head(press: Press) {
  crest = Path2D()
  for quill in 0..7 {
    add_leaf(crest, Spot(-2.0, -6.0), -1.3 - 0.27 * F64(quill), 40.0 + 14.0 * scatter(quill), 0.11)
  }

  press.fill_outlined(:pink, crest)
  press.fill(:both, oval(Spot {}, 14.0, 13.0))
  press.fill(:both, Path2D(beak))
  press.fill(:teal, oval(Spot(3.0, -0.5), 9.5, 8.5))
  press.fill(:paper, circle(Spot(3.5, -1.0), 5.4))
  press.fill(:pink, circle(Spot(5.0, -0.5), 3.4))
  press.fill(:both, circle(Spot(5.0, -0.5), 1.8))
  press.fill(:both, Path2D(eyelid))
}

// A hoatzin's nest is a careless heap of sticks, which is spread wider for two chicks.
pub fn draw_nest(press: Press, tangle: Tangle, is_shared: Bool) {
  sticks = Path2D()
  for index in 0..16 {
    y = F64(index) * 1.9 - 20.0
    half = 58.0 - F64(index) * 1.7
    slant = 18.0 * scatter(index + 40) - 9.0
    sticks.move_to(-half + 16.0 * scatter(index) - 8.0, y - slant)
    sticks.quadratic_curve_to(0, y + 10.0, half + 16.0 * scatter(index + 20) - 8.0, y + slant)
  }

  press.placed(Spot.from_point(tangle.nest()), 1.0, 0.0, () => {
    if is_shared { press.pen.scale(shared_spread, 1) }
    press.fill_outlined(:pink, Path2D("M-48 -17Q0 -8 48 -17Q40 16 0 16Q-40 16 -48 -17Z"))
    press.stroke(:both, 2.2, sticks)
  })
}

// The hawk stoops through the place where the chick was, in the first moments of a climb.
pub fn draw_hawk(press: Press, tangle: Tangle, time: F64) {
  if time > 5.0 { return }
  since_nest = time - hawk_strikes
  at = Spot.from_point(tangle.nest()) + Spot(850.0 * since_nest, -50.0 - 330.0 * since_nest.powi(2))
  tilt = -0.65 * since_nest.atan()
  press.placed(at + Spot(-7.0, 6.0), 1.0, tilt, () => press.fill(:teal, Path2D(hawk)))
  press.placed(at, 1.0, tilt, () => press.fill(:pink, Path2D(hawk)))
}
