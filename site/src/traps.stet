// Why nowhere is a trap. A chick can always push on toward the tip of its branch, and there it
// crosses or falls. So it could be stuck only if the rings led round in a circle.
import ./branch { Branch, Water, sodden, whole }
import ./chick { Chick, Steer, grace, start, stroke, strokes_to_bank }
import ./climb { Climb }
import ./point { Point }
import ./promises
import ./tangle { Grip, Tangle, hold_spacing, holds, reach }

// Checks that there's a root, and that no root's foot is too near a bank to be swum over.
pub fn has_roots_in_river(tangle: Tangle) -> Bool {
  tangle.branches.any(it => it.wood == :root)
    and tangle.branches.all(it => it.wood != :root or (it.base.x / stroke).abs() < strokes_to_bank)
}

// Checks that no tip comes near a branch that's earlier in the list, which rules out a circle.
pub fn leads_onward(tangle: Tangle) -> Bool {
  claim result == tips_keep_clear(tangle)

  for index, branch in tangle.branches {
    for earlier in 0..index {
      if may_reach(branch, tangle.branches[earlier]) { return false }
    }
  }

  true
}

spec fn tips_keep_clear(tangle: Tangle) -> Bool {
  every later in 0..tangle.branches.size {
    every earlier in 0..later {
      keeps_clear(tangle.branches[later], tangle.branches[earlier])
    }
  }
}

spec fn keeps_clear(from: Branch, to: Branch) -> Bool {
  every along in 0..=whole {
    along % hold_spacing != 0 or not is_near_sweep(from, to.teal(along))
  }
}

// Trying every weight would take seconds, so this goes by the box that the tip stays in as it bows.
spec fn is_near_sweep(branch: Branch, place: Point) -> Bool {
  min(branch.bow.across, 0) - reach <= place.x - branch.tip.x <= max(branch.bow.across, 0) + reach
    and -branch.bow.down - reach <= place.y - branch.tip.y <= reach
}

fn may_reach(from: Branch, to: Branch) -> Bool {
  claim result == not keeps_clear(from, to)

  (left, right) = (min(from.bow.across, 0) - reach, max(from.bow.across, 0) + reach)
  for hold in 0..holds + 1 {
    offset = to.teal(hold * hold_spacing).minus(from.tip)
    if left <= offset.x <= right and -from.bow.down - reach <= offset.y <= reach { return true }
  }

  false
}

proof fn claws_stay_near_sweep(branch: Branch, water: Water, claw: Point, place: Point) {
  require claw == branch.pink(whole, water) and place.squared_distance(claw) <= reach * reach
  claim is_near_sweep(branch, place)

  prove (place.x - claw.x).abs() <= reach and (place.y - claw.y).abs() <= reach
}

proof fn rings_lead_onward(tangle: Tangle, branch: Size, water: Water, hold: Grip) {
  require tips_keep_clear(tangle) and branch < tangle.branches.size
  require tangle.way_on(branch, water) == hold
  claim hold.branch > branch

  spec from = tangle.branches[branch]
  claws_stay_near_sweep(
    from,
    water,
    from.pink(whole, water),
    tangle.branches[hold.branch].teal(hold.along),
  )
}

// The page doesn't call this. It's the proof that from anywhere in any climb, if dusk would wait,
// the chick can get to the nest or else back to the start.
pub fn escape(climb: Climb) -> Chick {
  claim terminates
  claim result == start or result.place == :nest

  tangle = climb.thicket.tangle
  var chick = climb.chick
  while chick != start and chick.place != :nest {
    invariant promises.is_borne(tangle, chick)
    decreases (stage(tangle, chick), rest_of_stage(chick))

    proof if chick.grip() is some(grip) and tangle.way_on(grip.branch, chick.water) is some(hold) {
      rings_lead_onward(tangle, grip.branch, chick.water, hold)
    }

    chick = chick.step(tangle, way_out(tangle, chick))
  }

  chick
}

fn way_out(tangle: Tangle, chick: Chick) -> Steer {
  match chick.place {
    :perch(grip, _) => if tangle.branches[grip.branch].heading() > 0 { :right } else { :left }
    :river(strokes) if strokes < 0 => :right
    :river(strokes) if strokes > 0 => :left
    else => :stay
  }
}

// This counts down through the branches, the air and the river.
spec fn stage(tangle: Tangle, chick: Chick) -> Int {
  match chick.place {
    :perch(grip, _) => 2 + tangle.branches.size - grip.branch
    :air(_, _, _) => 2
    :river(_) => 1
    :nest => 0
  }
}

spec fn rest_of_stage(chick: Chick) -> Int {
  match chick.place {
    :perch(grip, teeter) => (whole - grip.along) * (grace + 1) + max(grace - teeter, 0)
    :air(_, height, _) => max(height, 0)
    :river(strokes) => strokes.abs() + sodden - chick.water
    :nest => 0
  }
}
