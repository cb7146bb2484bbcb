// A branch, and its three shapes: at rest, as the pink promises, and as it bends under the chick.
import ./point { Point }

// The water in the chick's down runs from 0, which is dry, up to this.
pub const sodden = 2000
pub type Water = Int where 0 <= it <= sodden

// A place on a branch runs from 0 at its base up to this at its tip.
pub const whole = 10_000
pub type Along = Int where 0 <= it <= whole

// A leaf pours on the places that are this near to it.
const leaf_spread = 400

// A dry chick still weighs something, so the two prints never quite line up.
const dry_weight = 160

// Roots and boughs are stout, and only a root can be climbed from the river. A cane bows a long
// way, and a twig can't bear a wet chick to its tip.
pub table Wood | bears: Water {
  root         | sodden
  bough        | sodden
  cane         | sodden
  twig         | 500
}

// How far a sodden chick moves a branch's tip.
pub data Bow { across: Int = 0, down: Size = 0 }

pub data Branch {
  wood: Wood,
  base: Point,
  middle: Point,
  tip: Point,
  bow: Bow = Bow {},
  // Where a rain-filled leaf hangs over the branch. A twig has none, since the sudden weight would
  // drop the chick from a place that the pink had shown as safe.
  leaf: Along? = none,
} where wood != :twig or leaf is none

// Where a place on the branch is at rest, on the parabola through its base, middle and tip.
pub fn Branch.teal(self, along: Along) -> Point {
  Point {
    x: on_parabola(@base.x, @middle.x, @tip.x, along),
    y: on_parabola(@base.y, @middle.y, @tip.y, along),
  }
}

// Where a place on the branch would be if a chick this wet stood there.
pub fn Branch.pink(self, along: Along, water: Water) -> Point {
  @teal(along).plus(@sag(along * along, water))
}

// Where a place on the branch is while the chick stands at `feet`. The wood beyond its feet
// carries nothing, so it tilts with the rest but bends no further.
pub fn Branch.bent(self, along: Along, feet: Along, water: Water) -> Point {
  claim if along <= feet { result == @pink(along, water) }

  beyond = max(along - feet, 0)
  @teal(along).plus(@sag(along * along - beyond * beyond, water))
}

// Where a place on the branch is while the sister is on it too. The pink is a promise to the
// player, so her weight bends only the wood beyond the player's feet.
pub fn Branch.bent_by_both(
  self,
  along: Along,
  feet: Along,
  water: Water,
  her_feet: Along,
  her_water: Water,
) -> Point {
  claim if along <= feet { result == @pink(along, water) }
  claim if her_feet <= feet { result == @bent(along, feet, water) }
  claim if feet == 0 { result == @bent(along, her_feet, her_water) }

  beyond = max(along - feet, 0)
  beyond_both = max(along - max(feet, her_feet), 0)
  @bent(along, feet, water).plus(@sag(beyond * beyond - beyond_both * beyond_both, her_water))
}

// The furthest place that bears a chick this wet. The solid pink stops here.
pub fn Branch.limit(self, water: Water) -> Along {
  claim (result == whole) == (water <= @wood.bears)
  claim if water == 0 { result == whole }

  if water <= @wood.bears { return whole }
  whole * weight(@wood.bears) / weight(water)
}

pub fn Branch.has_leaf_over(self, along: Along) -> Bool {
  @leaf is some(leaf) and (along - leaf).abs() <= leaf_spread
}

// A quick way to rule a branch out, by its height alone.
pub fn Branch.is_far_from(self, point: Point, gap: Size) -> Bool {
  bulge = (2 * @middle.y - @base.y - @tip.y).abs() / 2 + 2
  (point.y < min(@base.y, @tip.y) - bulge - gap or point.y > max(@base.y, @tip.y) + bulge + gap)
    and is_modest(@base)
    and is_modest(@middle)
    and is_modest(@tip)
    and is_modest(point)
}

// Every thicket is far inside this. It lets a proof speak of distances that are never worked out,
// since those can't overflow.
fn is_modest(point: Point) -> Bool { point.x.abs() < 1_000_000 and point.y.abs() < 1_000_000 }

pub fn Branch.length(self) -> Int { @base.distance(@middle) + @middle.distance(@tip) }

// This is 1 for a branch that grows to the right, and -1 for one that grows to the left.
pub fn Branch.heading(self) -> Int {
  if @tip.x >= @base.x { 1 } else { -1 }
}

// A sag grows with the weight, and with the leverage, which is the square of the distance from the
// base.
fn Branch.sag(self, leverage: Int, water: Water) -> Point {
  Point { x: share_of(@bow.across, leverage, water), y: -share_of(@bow.down, leverage, water) }
}

fn share_of(most: Int, leverage: Int, water: Water) -> Int {
  at_tip = most * weight(water) / weight(sodden)
  at_tip * leverage / (whole * whole)
}

fn weight(water: Water) -> Int { dry_weight + water }

fn on_parabola(first: Int, middle: Int, last: Int, along: Along) -> Int {
  arch = 4 * middle - 2 * (first + last)
  first + ((last - first) * whole + arch * (whole - along)) * along / (whole * whole)
}

// As the chick dries, the pink only ever rises toward the teal, and only ever reaches further.
pub proof fn prints_creep_together(branch: Branch, along: Along, drier: Water, wetter: Water) {
  require drier <= wetter
  claim branch.pink(along, wetter).y <= branch.pink(along, drier).y <= branch.teal(along).y
  claim branch.limit(wetter) <= branch.limit(drier)
}

// A branch that's been ruled out has no teal within the gap.
pub proof fn far_branches_stay_far(branch: Branch, point: Point, gap: Size, along: Along) {
  require branch.is_far_from(point, gap)
  claim branch.teal(along) returns _ and branch.teal(along).squared_distance(point) returns _
  claim branch.teal(along).squared_distance(point) > gap * gap

  parabolas_keep_near_their_ends(branch.base.x, branch.middle.x, branch.tip.x, along)
  parabolas_keep_near_their_ends(branch.base.y, branch.middle.y, branch.tip.y, along)
  spec offset = branch.teal(along).minus(point)
  prove offset.x.abs() < 5_000_000 and gap < offset.y.abs() < 5_000_000
  prove 0 <= offset.x * offset.x <= 25_000_000_000_000
  prove gap * gap < offset.y * offset.y <= 25_000_000_000_000
}

proof fn parabolas_keep_near_their_ends(first: Int, middle: Int, last: Int, along: Along) {
  require first.abs() < 1_000_000 and middle.abs() < 1_000_000 and last.abs() < 1_000_000

  spec bulge = (2 * middle - first - last).abs() / 2 + 2
  claim on_parabola(first, middle, last, along) returns _
  claim min(first, last) - bulge
    <= on_parabola(first, middle, last, along)
    <= max(first, last) + bulge

  spec (rise, arch) = (last - first, 4 * middle - 2 * (first + last))
  spec swell = (whole - along) * along
  prove 0 <= 4 * swell <= whole * whole
  prove min(rise, 0) * whole <= rise * along <= max(rise, 0) * whole
}

// No part of a branch ever sags lower than its pink, wherever the chick stands.
pub proof fn never_sags_past_pink(branch: Branch, along: Along, feet: Along, water: Water) {
  claim branch.pink(along, water).y <= branch.bent(along, feet, water).y <= branch.teal(along).y
}

// With the sister on it too, none of it sags lower than it would under the wetter of the two.
pub proof fn never_sags_past_wetter_pink(
  branch: Branch,
  along: Along,
  feet: Along,
  water: Water,
  her_feet: Along,
  her_water: Water,
) {
  claim branch.pink(along, max(water, her_water)).y
    <= branch.bent_by_both(along, feet, water, her_feet, her_water).y
    <= branch.bent(along, feet, water).y

  spec beyond = max(along - feet, 0)
  spec beyond_both = max(along - max(feet, her_feet), 0)
  shares_add_up(
    branch.bow.down,
    along * along,
    along * along - beyond * beyond,
    water,
    beyond * beyond - beyond_both * beyond_both,
    her_water,
  )
}

proof fn shares_add_up(
  most: Size,
  total: Int,
  own: Int,
  water: Water,
  hers: Int,
  her_water: Water,
) {
  require 0 <= own and 0 <= hers and own + hers <= total

  spec wetter = max(water, her_water)

  require share_of(most, total, wetter) returns _

  claim share_of(most, own, water) returns _ and share_of(most, hers, her_water) returns _
  claim 0 <= share_of(most, hers, her_water)
  claim share_of(most, own, water) + share_of(most, hers, her_water)
    <= share_of(most, total, wetter)

  // The wetter chick moves the tip furthest, so two parts of the leverage do no more than the
  // whole.
  spec (own_tip, her_tip, wetter_tip) = (
    most * weight(water) / weight(sodden),
    most * weight(her_water) / weight(sodden),
    most * weight(wetter) / weight(sodden),
  )
  prove 0 <= own_tip <= wetter_tip and 0 <= her_tip <= wetter_tip
  prove own_tip * own + her_tip * hers <= wetter_tip * total
}
