// A set of branches, and where the end of one meets another.
import ./branch { Along, Branch, Water, far_branches_stay_far, sodden, whole }
import ./point { Point, pixel }

// How far a wing claw reaches.
pub const reach = 30 * pixel

// A claw can take hold of a branch at its base, and at this many even steps from there to its tip.
pub const holds = 40
pub const hold_spacing = whole / holds

// The nest sits this far along the last branch.
pub const nest_along = whole / 2

pub data Tangle { branches: List<Branch> }

// A place on one of a tangle's branches.
pub data Grip { branch: Size, along: Along }

// Returns the hold that a chick this wet would cross to from `end`, which is a branch's base or its
// tip. The rule is the one that the player reads off the print: pink has to touch teal.
pub fn Tangle.crossing(self, end: Grip, water: Water) -> Grip? {
  spec feet = @branches[end.branch].pink(end.along, water)
  claim if result is some(hold) {
    hold.branch < @branches.size
      and hold.branch != end.branch
      and @branches[end.branch].pink(end.along, water) returns _
      and end.along <= @branches[end.branch].limit(water)
      and is_sound_hold(@branches[hold.branch], hold.along, feet, water)
  }

  // If this end bears the chick, no hold is overlooked.
  claim if result is none and end.along <= @branches[end.branch].limit(water) {
    every index in 0..@branches.size {
      index == end.branch or not offers_hold(@branches[index], feet, water)
    }
  }

  // Of all the holds, it's the nearest.
  claim if result is some(hold) {
    every index in 0..@branches.size {
      index == end.branch
        or none_nearer(
          @branches[index],
          feet,
          water,
          @branches[hold.branch].teal(hold.along).squared_distance(feet),
        )
    }
  }

  from = @branches[end.branch]
  if end.along > from.limit(water) { return none }
  claw = from.pink(end.along, water)
  var nearest: Grip? = none, least = reach * reach + 1
  for index, neighbor in @branches {
    invariant if nearest is none {
      least == reach * reach + 1 and every earlier in 0..index {
        earlier == end.branch or not offers_hold(@branches[earlier], claw, water)
      }
    }

    invariant if nearest is some(best) {
      best.branch < @branches.size
        and least == @branches[best.branch].teal(best.along).squared_distance(claw)
    }

    invariant every earlier in 0..index {
      earlier == end.branch or none_nearer(@branches[earlier], claw, water, least)
    }

    if index == end.branch { continue }
    along = nearest_hold(neighbor, claw, water) else continue
    gap = neighbor.teal(along).squared_distance(claw)
    if gap < least {
      nearest = Grip { branch: index, along }
      least = gap
    }
  }

  nearest
}

// The crossing from a branch's tip. The print puts a ring round each tip that has one.
pub fn Tangle.way_on(self, branch: Size, water: Water) -> Grip? {
  spec tip = @branches[branch].pink(whole, water)
  claim if result is some(hold) {
    water <= @branches[branch].wood.bears
      and is_sound_hold(@branches[hold.branch], hold.along, tip, water)
  }

  claim if result is none and water <= @branches[branch].wood.bears {
    every other in 0..@branches.size {
      other == branch or not offers_hold(@branches[other], tip, water)
    }
  }

  @crossing(Grip { branch, along: whole }, water)
}

// Whether a tip reaches the same branch at every weight, which makes its ring a plain one.
pub fn Tangle.is_steady(self, branch: Size) -> Bool {
  target = (@way_on(branch, sodden) else return false).branch
  var hold = @way_on(branch, 0) else return false
  for water in 1..=sodden {
    if hold.branch != target { return false }

    // More weight never adds a hold. So if the tip hasn't moved, the nearest is still the nearest
    // for as long as it bears the chick.
    has_moved = @branches[branch].pink(whole, water) != @branches[branch].pink(whole, water - 1)
    if has_moved or hold.along > @branches[hold.branch].limit(water) {
      hold = @way_on(branch, water) else return false
    }
  }

  true
}

spec fn is_sound_hold(branch: Branch, along: Along, claw: Point, water: Water) -> Bool {
  along % hold_spacing == 0
    and branch.teal(along).squared_distance(claw) <= reach * reach
    and along <= branch.limit(water)
}

spec fn offers_hold(branch: Branch, claw: Point, water: Water) -> Bool {
  any hold in 0..=holds { is_sound_hold(branch, hold * hold_spacing, claw, water) }
}

spec fn none_nearer(branch: Branch, claw: Point, water: Water, squared_gap: Int) -> Bool {
  every hold in 0..=holds {
    not is_sound_hold(branch, hold * hold_spacing, claw, water)
      or branch.teal(hold * hold_spacing).squared_distance(claw) >= squared_gap
  }
}

// Of the holds that are in reach and can bear the chick, returns the nearest.
fn nearest_hold(branch: Branch, claw: Point, water: Water) -> Along? {
  claim if result is some(along) { is_sound_hold(branch, along, claw, water) }
  claim if result is none { not offers_hold(branch, claw, water) }
  claim if result is some(along) {
    none_nearer(branch, claw, water, branch.teal(along).squared_distance(claw))
  }

  if branch.is_far_from(claw, reach) {
    prove every hold in 0..=holds {
      not is_sound_hold(branch, hold * hold_spacing, claw, water)
    } by {
      far_branches_stay_far(branch, claw, reach, hold * hold_spacing)
    }

    return none
  }

  var nearest: Along? = none, least = reach * reach + 1
  for hold in 0..branch.limit(water) / hold_spacing + 1 {
    invariant least <= reach * reach + 1
    invariant if nearest is some(best) { is_sound_hold(branch, best, claw, water) }
    invariant if nearest is none {
      least == reach * reach + 1 and every earlier in 0..hold {
        not is_sound_hold(branch, earlier * hold_spacing, claw, water)
      }
    }

    invariant if nearest is some(best) { least == branch.teal(best).squared_distance(claw) }
    invariant every earlier in 0..hold {
      branch.teal(earlier * hold_spacing).squared_distance(claw) >= least
    }

    along: Along = hold * hold_spacing
    gap = branch.teal(along).squared_distance(claw)
    if gap < least {
      nearest = along
      least = gap
    }
  }

  nearest
}

pub fn Tangle.nest_branch(self) -> Int { @branches.size - 1 }

pub fn Tangle.nest(self) -> Point { @branches[@nest_branch()].teal(nest_along) }
