// The chick, and all that can happen to it in one tick.
import ./branch { Along, Branch, Water, sodden, whole }
import ./point { Point, pixel }
import ./promises
import ./tangle { Grip, Tangle, nest_along }

pub const ticks_per_second = 120

// The chick swims this far in a tick. Places in and over the river are counted in these strokes
// from the middle, so that it can always swim back to exactly where it started.
pub const stroke = 14
pub const strokes_to_bank = 400

// How many ticks the chick can push against nothing before it falls.
pub const grace = 84
claim 10 * grace == 7 * ticks_per_second

const dry_speed = 17
const sodden_speed = 12
const top_falling_speed = 70

pub table Steer | direction: Int | drips: Size {
  stay          | 0              | 1
  left          | -1             | 1
  right         | 1              | 1
  shake         | 0              | 4
}

pub type Place =
  | air(strokes: Int, height: Int, speed: Size)
  | river(strokes: Int)
  | perch(grip: Grip, teeter: Size)
  | nest

pub data Chick { place: Place, water: Water }

pub const start = Chick { place: :river(0), water: sodden }

// The chick moves by the weight that it had when the print was last drawn, and drips afterward.
pub fn Chick.step(self, tangle: Tangle, steer: Steer) -> Chick {
  claim if promises.is_borne(tangle, self) { promises.is_borne(tangle, result) }
  claim promises.rings_hold(tangle, self, steer, result)
  claim promises.rings_are_reached(tangle, self, steer, result)
  claim promises.crossings_are_at_ends(tangle, self, steer, result)
  claim if promises.is_borne(tangle, self) {
    promises.strides_are_steered(tangle, self, steer, result)
      and promises.pushing_gets_somewhere(tangle, self, steer, result)
      and promises.nests_are_never_missed(tangle, self, result)
  }

  claim promises.there_are_no_shortcuts(tangle, self, steer, result)
  claim promises.roots_take_swimmers(tangle, self, steer, result)
  claim promises.bases_lead_back(tangle, self, steer, result)
  claim promises.perched_chicks_drip(tangle, self, steer, result)
  claim promises.soakings_have_a_source(tangle, self, result)
  claim promises.falls_are_earned(tangle, self, steer, result)
  claim promises.teeters_are_at_the_brink(tangle, self, steer, result)
  claim promises.falls_end_in_a_soaking(self, result)
  claim promises.swimmers_can_start_over(self, steer, result)

  match @place {
    :air(strokes, height, speed) => fall(strokes, height, speed, @water)
    :river(strokes) => Chick { place: swim(tangle, strokes, steer.direction), water: sodden }
    :perch(grip, teeter) => {
      place = scramble(tangle, grip, teeter, @water, steer.direction)
      dripped = Chick { place, water: max(@water - steer.drips, 0) }

      // Dripping can't leave the chick beyond the solid pink.
      prove every branch in tangle.branches { branch.limit(@water) <= branch.limit(dripped.water) }

      if dripped.is_under_leaf(tangle) { Chick { place, water: sodden } } else { dripped }
    }
    :nest => self
  }
}

pub fn Chick.feet(self, tangle: Tangle) -> Point {
  claim if @grip() is some(grip) {
    result == tangle.branches[grip.branch].pink(grip.along, @water)
  }

  match @place {
    :air(strokes, height, _) => Point { x: strokes * stroke, y: height }
    :river(strokes) => Point { x: strokes * stroke }
    :perch(grip, _) => tangle.branches[grip.branch].bent(grip.along, grip.along, @water)
    :nest => tangle.nest()
  }
}

pub fn Chick.grip(self) -> Grip? {
  if @place is :perch(grip, _) { grip } else { none }
}

pub fn Chick.is_teetering(self) -> Bool { @place is :perch(_, teeter) and teeter > 0 }

pub fn Chick.is_under_leaf(self, tangle: Tangle) -> Bool {
  // The promises about water rely on this, so it's pinned to a 25th of the branch on either side.
  claim result
    == (@grip() is some(feet)
      and tangle.branches[feet.branch].leaf is some(leaf)
      and 25 * (feet.along - leaf).abs() <= whole)

  @place is :perch(grip, _) and tangle.branches[grip.branch].has_leaf_over(grip.along)
}

pub fn dropped_from(point: Point) -> Place {
  // The promises about falling rely on this, so it's pinned to within a stroke of the point.
  claim result is :air(strokes, height, 0)
    and height == point.y
    and (strokes * stroke - point.x).abs() < stroke

  :air(point.x / stroke, point.y, 0)
}

fn fall(strokes: Int, height: Int, speed: Size, water: Water) -> Chick {
  faster = min(speed + 1, top_falling_speed)
  if height <= faster { return Chick { place: :river(strokes), water: sodden } }
  Chick { place: :air(strokes, height - faster, faster), water }
}

// Roots arch away from the middle of the river, so a chick that swims inward passes under them.
fn swim(tangle: Tangle, strokes: Int, direction: Int) -> Place {
  next = strokes + direction
  if next.abs() <= strokes.abs() { return :river(next) }
  if next.abs() > strokes_to_bank { return :river(strokes) }
  root =
    tangle.branches.find_where(it => it.wood == :root and [strokes, next].has(it.base.x / stroke))
  if root is some(branch) { :perch(Grip { branch, along: 0 }, 0) } else { :river(next) }
}

fn scramble(tangle: Tangle, grip: Grip, teeter: Size, water: Water, direction: Int) -> Place {
  if direction == 0 { return :perch(grip, 0) }
  branch = tangle.branches[grip.branch]
  stride = pace(branch, water)
  is_outward = direction == branch.heading()
  next = if is_outward { grip.along + stride } else { grip.along - stride }
  if grip.branch == tangle.nest_branch() and (next - nest_along).abs() <= stride { return :nest }
  if next < 0 { return leave_base(tangle, grip.branch, water) }
  if is_outward and next > branch.limit(water) {
    return leave_limit(tangle, grip.branch, teeter, water)
  }

  :perch(Grip { ..grip, along: next }, 0)
}

// How far along a branch the chick gets in a tick. It speeds up as it dries.
pub fn pace(branch: Branch, water: Water) -> Int {
  claim result >= 1

  speed = dry_speed * sodden - (dry_speed - sodden_speed) * water
  max(speed * whole / (sodden * max(branch.length(), 1)), 1)
}

// The promises are worded in strides, so it matters that those are short. One covers at most two
// pixels' share of a branch, unless it's the least that a chick can move.
pub proof fn strides_are_short(branch: Branch, water: Water) {
  spec stride = pace(branch, water)
  claim stride == 1 or stride * branch.length() <= 2 * pixel * whole
}

// Nobody falls off a base. It leads to the river or to a neighbor, or else it's a dead end.
fn leave_base(tangle: Tangle, index: Size, water: Water) -> Place {
  branch = tangle.branches[index]
  if branch.wood == :root { return :river(branch.base.x / stroke) }
  base = Grip { branch: index, along: 0 }
  :perch(tangle.crossing(base, water) else base, 0)
}

fn leave_limit(tangle: Tangle, index: Size, teeter: Size, water: Water) -> Place {
  if tangle.way_on(index, water) is some(hold) { return :perch(hold, 0) }
  branch = tangle.branches[index]
  limit = branch.limit(water)
  if teeter >= grace { return dropped_from(branch.pink(limit, water)) }
  :perch(Grip { branch: index, along: limit }, teeter + 1)
}
