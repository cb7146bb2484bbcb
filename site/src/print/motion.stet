// How the chick carries itself. This only follows the rules, and never feeds back into them.
import ../branch { Branch, Water, whole }
import ../chick { Chick, Steer }
import ../point { Point }
import ../tangle { Grip, Tangle }
import ./spot { Spot }

// The rules make a crossing in one tick. The print takes this many seconds to swing the chick over
// and let the new branch take its weight, and after that it's exact again.
const swing_time = 0.14

pub type Motion {
  pub readonly steer: Steer = :stay,
  pub readonly facing: F64 = 1.0,
  pub readonly tilt: F64 = 0.0,
  // This goes up by 1 each time that both wings have hauled.
  pub readonly stride: F64 = 0.0,
  // The chick as it last let go of a branch, and how many seconds ago that was.
  pub readonly let_go: Chick? = none,
  pub readonly since_let_go: F64 = swing_time,
  swing: Spot = Spot {},
}

pub fn Motion.new() -> Motion { Motion {} }

// Follows one tick, which lasted `seconds` and turned `before` into `chick`. The sister passes the
// `player` too, who may be bending her branch.
pub fn Motion.follow(
  edit self,
  tangle: Tangle,
  before: Chick,
  chick: Chick,
  steer: Steer,
  seconds: F64,
  player: Chick? = none,
) {
  @steer = steer
  if steer.direction != 0 { @facing = F64(steer.direction) }
  moved = Spot.from_point(chick.feet(tangle).minus(before.feet(tangle)))
  if before.grip() is some(grip) and chick.grip()?.branch != grip.branch {
    @let_go = before
    @since_let_go = 0.0
    @swing = moved
  } else {
    @stride += moved.length() / 74.0
  }

  @tilt += (@facing * slope(tangle, chick, player) * 0.85 - @tilt) * 14.0 * seconds
}

// This goes by frames and not by ticks, so that a branch still comes to rest once the climb is
// over.
pub fn Motion.advance(edit self, seconds: F64) { @since_let_go += seconds }

// This rises from 0 as the chick grabs a branch, and is exactly 1 once that has all of its weight.
pub fn Motion.settled(self) -> F64 { 1.0 - (1.0 - min(@since_let_go / swing_time, 1.0)).powi(2) }

pub fn Motion.feet(self, tangle: Tangle, chick: Chick) -> Spot {
  Spot.from_point(chick.feet(tangle)) - @swing * (1.0 - @settled())
}

// The angle of the wood under the chick, as it runs from left to right.
fn slope(tangle: Tangle, chick: Chick, player: Chick?) -> F64 {
  grip = chick.grip() else return 0.0
  branch = tangle.branches[grip.branch]
  inner = underfoot(branch, Grip { ..grip, along: max(grip.along - 300, 0) }, chick.water, player)
  outer =
    underfoot(branch, Grip { ..grip, along: min(grip.along + 300, whole) }, chick.water, player)
  (Spot.from_point(outer.minus(inner)) * F64(branch.heading())).angle()
}

// Where the wood would be under a chick this wet at `grip`.
fn underfoot(branch: Branch, grip: Grip, water: Water, player: Chick?) -> Point {
  if player is some(other) and other.grip() is some(feet) and feet.branch == grip.branch {
    return branch.bent_by_both(grip.along, feet.along, other.water, grip.along, water)
  }

  branch.pink(grip.along, water)
}
