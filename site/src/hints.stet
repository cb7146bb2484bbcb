// Works out why the chick can't get on, so that the page can say so.
import ./branch { Water, sodden, whole }
import ./chick { Chick }
import ./tangle { Grip, Tangle }

// A hint comes this far before the end of a branch, which leaves time to stop.
const warning = 1200

// No crossing in a thicket lasts for less water than this, so trying each such step finds them all.
const water_step = 100

pub table Hint | text: Str {
  find_root    | "Swim out from the middle of the river to the foot of a root."
  weak_twig    | "This twig won't bear you past the cross. Shake off some water."
  too_heavy    | "No ring yet. You're too heavy, so wait or shake."
  too_light    | "You're too light to bow this one. Find a leaf, or take the plunge."
  dead_end     | "This end leads nowhere. Turn back."
}

pub fn hint_for(tangle: Tangle, chick: Chick) -> Hint? {
  if chick.place is :river(_) { return :find_root }
  grip = try chick.grip()
  branch = tangle.branches[grip.branch]
  if grip.along == 0 {
    is_shut = branch.wood != :root and tangle.crossing(grip, chick.water) is none
    return if is_shut { :dead_end } else { none }
  }

  limit = branch.limit(chick.water)
  if grip.along < limit - warning { return none }
  if limit < whole { :weak_twig } else { hint_at_tip(tangle, grip, chick.water) }
}

fn hint_at_tip(tangle: Tangle, grip: Grip, water: Water) -> Hint? {
  if tangle.way_on(grip.branch, water) is not none { return none }
  for other in 0..=sodden by water_step {
    if tangle.way_on(grip.branch, other) is none { continue }
    return if other < water { :too_heavy } else { :too_light }
  }

  :dead_end
}
