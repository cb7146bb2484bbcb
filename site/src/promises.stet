// What the game promises its player about crossing, dripping and falling. `Chick.step` claims each
// of these.
import ./branch { Along, Branch, Water, sodden, whole }
import ./chick { Chick, Steer, dropped_from, grace, pace, stroke, strokes_to_bank }
import ./tangle { Grip, Tangle, nest_along }

// If the chick is on a branch, it's within the solid part of that branch's pink.
pub spec fn is_borne(tangle: Tangle, chick: Chick) -> Bool {
  grip = chick.grip() else return true
  grip.branch < tangle.branches.size
    and grip.along <= tangle.branches[grip.branch].limit(chick.water)
}

// A chick whose stride would take it past a ringed tip gets the hold that the ring stood for,
// unless that same stride brings it to the nest.
pub spec fn rings_hold(tangle: Tangle, chick: Chick, steer: Steer, next: Chick) -> Bool {
  grip = chick.grip() else return true
  if not passes_tip(tangle.branches[grip.branch], grip.along, chick.water, steer) { return true }
  hold = tangle.way_on(grip.branch, chick.water) else return true
  has_nest_ahead = grip.branch == tangle.nest_branch() and grip.along <= nest_along
  next.grip() == hold or (has_nest_ahead and next.place == :nest)
}

// Whatever its stride, a chick that heads for a ring never stalls, teeters or falls on the way.
pub spec fn rings_are_reached(tangle: Tangle, chick: Chick, steer: Steer, next: Chick) -> Bool {
  grip = chick.grip() else return true
  if steer.direction != tangle.branches[grip.branch].heading() { return true }
  hold = tangle.way_on(grip.branch, chick.water) else return true
  :perch(to, 0) = next.place else return next.place == :nest
  to == hold or (to.branch == grip.branch and to.along > grip.along)
}

// The chick changes branch only by a ring or at a base.
pub spec fn crossings_are_at_ends(tangle: Tangle, chick: Chick, steer: Steer, next: Chick) -> Bool {
  from = chick.grip() else return true
  to = next.grip() else return true
  if to.branch == from.branch { return true }
  branch = tangle.branches[from.branch]
  if passes_tip(branch, from.along, chick.water, steer) {
    return tangle.way_on(from.branch, chick.water) == to
  }

  passes_base(branch, from.along, chick.water, steer)
    and tangle.crossing(Grip { branch: from.branch, along: 0 }, chick.water) == to
}

// Along a branch, the chick goes only the way that it's steered, and by at most a stride.
pub spec fn strides_are_steered(tangle: Tangle, chick: Chick, steer: Steer, next: Chick) -> Bool {
  from = chick.grip() else return true
  if steer.direction == 0 { return next.place == :perch(from, 0) }
  to = next.grip() else return true
  if to.branch != from.branch { return true }
  branch = tangle.branches[from.branch]
  gain = if steer.direction == branch.heading() {
    to.along - from.along
  } else {
    from.along - to.along
  }

  0 <= gain <= pace(branch, chick.water)
}

// The river meets the thicket only at the foot of a root, and the nest has to be walked into.
pub spec fn there_are_no_shortcuts(
  tangle: Tangle,
  chick: Chick,
  steer: Steer,
  next: Chick,
) -> Bool {
  match (chick.place, next.place) {
    (:river(strokes), :river(later)) => later == strokes or later == strokes + steer.direction
    (:river(strokes), :perch(grip, _)) => {
      branch = tangle.branches[grip.branch]
      grip.along == 0
        and (is_rooted_at(branch, strokes) or is_rooted_at(branch, strokes + steer.direction))
    }
    (:river(_), _) => false
    (:perch(grip, _), :river(strokes)) => {
      branch = tangle.branches[grip.branch]
      is_rooted_at(branch, strokes) and passes_base(branch, grip.along, chick.water, steer)
    }
    (:perch(grip, _), :nest) => {
      grip.branch == tangle.nest_branch()
        and (grip.along - nest_along).abs() <= 2 * pace(tangle.branches[grip.branch], chick.water)
    }
    else => true
  }
}

// A swimmer that heads for a bank never passes the foot of a root, or leaves it, without climbing.
pub spec fn roots_take_swimmers(tangle: Tangle, chick: Chick, steer: Steer, next: Chick) -> Bool {
  :river(strokes) = chick.place else return true
  ahead = strokes + steer.direction
  if not (strokes.abs() < ahead.abs() <= strokes_to_bank) { return true }
  next.grip() is not none or every branch in tangle.branches {
    branch.wood != :root or (branch.base.x / stroke != strokes and branch.base.x / stroke != ahead)
  }
}

// A stride past a root's base ends in the river, and one past any other gets whatever hold is in
// reach, unless it gets home.
pub spec fn bases_lead_back(tangle: Tangle, chick: Chick, steer: Steer, next: Chick) -> Bool {
  grip = chick.grip() else return true
  branch = tangle.branches[grip.branch]
  if not passes_base(branch, grip.along, chick.water, steer) or next.place == :nest { return true }
  if branch.wood == :root { return next.place is :river(_) }
  base = Grip { ..grip, along: 0 }
  next.grip() == (tangle.crossing(base, chick.water) else base)
}

// No stride ever walks onto the nest, or over it, without getting the chick home.
pub spec fn nests_are_never_missed(tangle: Tangle, chick: Chick, next: Chick) -> Bool {
  from = chick.grip() else return true
  to = next.grip() else return true
  if from.branch != tangle.nest_branch() or to.branch != from.branch { return true }
  not (from.along < nest_along <= to.along or to.along <= nest_along < from.along)
}

spec fn passes_tip(branch: Branch, along: Along, water: Water, steer: Steer) -> Bool {
  steer.direction == branch.heading() and along + pace(branch, water) > whole
}

spec fn passes_base(branch: Branch, along: Along, water: Water, steer: Steer) -> Bool {
  steer.direction == -branch.heading() and along < pace(branch, water)
}

spec fn is_rooted_at(branch: Branch, strokes: Int) -> Bool {
  branch.wood == :root and (branch.base.x - strokes * stroke).abs() < stroke
}

// Every tick on a branch leaves the chick lighter, until it's dry, except that a leaf soaks it.
pub spec fn perched_chicks_drip(tangle: Tangle, chick: Chick, steer: Steer, next: Chick) -> Bool {
  if chick.grip() is none { return true }
  if next.is_under_leaf(tangle) { return next.water == sodden }
  next.water == max(chick.water - if steer == :shake { 4 } else { 1 }, 0)
}

// Nothing but the river or a leaf makes the chick heavier, and the river always leaves it sodden.
pub spec fn soakings_have_a_source(tangle: Tangle, chick: Chick, next: Chick) -> Bool {
  if chick.place is :river(_) { return next.water == sodden }
  next.water <= chick.water or next.place is :river(_) or next.is_under_leaf(tangle)
}

// The chick never falls by waiting, shaking, drying or being soaked. It has to have used up its
// grace, and still be pushing outward on a branch that has no ring.
pub spec fn falls_are_earned(tangle: Tangle, chick: Chick, steer: Steer, next: Chick) -> Bool {
  if chick.place is :air(_, _, _) or next.place is not :air(_, _, _) { return true }
  :perch(grip, teeter) = chick.place else return false
  teeter >= grace
    and steer.direction == tangle.branches[grip.branch].heading()
    and tangle.way_on(grip.branch, chick.water) is none
}

// The grace is used up a tick at a time, and only at the very end of the solid pink. The chick
// falls from that same place.
pub spec fn teeters_are_at_the_brink(
  tangle: Tangle,
  chick: Chick,
  steer: Steer,
  next: Chick,
) -> Bool {
  :perch(grip, teeter) = chick.place else return not next.is_teetering()
  if not next.is_teetering() and next.place is not :air(_, _, _) { return true }
  branch = tangle.branches[grip.branch]
  brink = branch.limit(chick.water)
  steer.direction == branch.heading()
    and grip.along + pace(branch, chick.water) > brink
    and match next.place {
      :perch(to, longer) => to == Grip { ..grip, along: brink } and longer == teeter + 1
      else => next.place == dropped_from(branch.pink(brink, chick.water))
    }
}

// Pushing outward always gets somewhere, if only a tick nearer to a fall.
pub spec fn pushing_gets_somewhere(
  tangle: Tangle,
  chick: Chick,
  steer: Steer,
  next: Chick,
) -> Bool {
  :perch(from, teeter) = chick.place else return true
  :perch(to, longer) = next.place else return true
  if steer.direction != tangle.branches[from.branch].heading() { return true }
  if to.branch != from.branch { return tangle.way_on(from.branch, chick.water) == to }
  to.along > from.along or (to.along == from.along and teeter < longer <= grace)
}

// A falling chick keeps going straight down, until it's in the river and sodden.
pub spec fn falls_end_in_a_soaking(chick: Chick, next: Chick) -> Bool {
  :air(strokes, height, _) = chick.place else return true
  next == Chick { place: :river(strokes), water: sodden }
    or (next.place is :air(same, lower, _) and same == strokes and 0 < lower < height)
}

// Nothing stops a chick from swimming back to the middle of the river, where it began. A step can't
// change the tangle, so by then a fall has cost nothing but time.
pub spec fn swimmers_can_start_over(chick: Chick, steer: Steer, next: Chick) -> Bool {
  :river(strokes) = chick.place else return true
  is_inward = (strokes > 0 and steer == :left) or (strokes < 0 and steer == :right)
  if not is_inward { return true }
  next.water == sodden and next.place is :river(nearer) and nearer.abs() == strokes.abs() - 1
}
