// Works out why the chick can't get on, so that the page can say so.
import ./branch { Water, sodden, whole }
import ./chick { Chick, Steer }
import ./tangle { Grip, Tangle }
import ./thicket { Thicket }

// A hint comes this far before the end of a branch, which leaves time to stop.
const warning = 1200

// No crossing in a thicket lasts for less water than this, so trying each such step finds them all.
const water_step = 100

pub table Hint | text: Str {
  find_root    | "Swim out from the middle of the river to the foot of a root."
  weak_twig    | "This twig won't bear you past the cross. Shake off some water."
  too_heavy    | "No ring yet. You're too heavy, so wait or shake."
  too_light    | "You're too light to bow this one. Find a leaf, or take the plunge."
  dead_end     | "This end leads nowhere. Turn back."
}

pub fn hint_for(tangle: Tangle, chick: Chick) -> Hint? {
  if chick.place is :river(_) { return :find_root }
  grip = try chick.grip()
  branch = tangle.branches[grip.branch]
  if grip.along == 0 {
    is_shut = branch.wood != :root and tangle.crossing(grip, chick.water) is none
    return if is_shut { :dead_end } else { none }
  }

  limit = branch.limit(chick.water)
  if grip.along < limit - warning { return none }
  if limit < whole { :weak_twig } else { hint_at_tip(tangle, grip, chick.water) }
}

fn hint_at_tip(tangle: Tangle, grip: Grip, water: Water) -> Hint? {
  if tangle.way_on(grip.branch, water) is not none { return none }
  for other in 0..=sodden by water_step {
    if tangle.way_on(grip.branch, other) is none { continue }
    return if other < water { :too_heavy } else { :too_light }
  }

  :dead_end
}

// The page doesn't call this. It's the proof that from anywhere in the river, a chick that swims
// the way that the hint's words say gets onto a root.
pub fn follow_hints(thicket: Thicket, from_strokes: Int) -> Chick {
  claim terminates
  claim result.grip() is some(grip) and thicket.tangle.branches[grip.branch].wood == :root

  var chick = Chick { place: :river(from_strokes), water: sodden }
  while chick.place is :river(_) {
    chick = chick.step(thicket.tangle, way_named_by(hint_for(thicket.tangle, chick)))
  }

  chick
}

fn way_named_by(hint: Hint?) -> Steer {
  words = hint?.text else return :stay
  if words.starts_with("Swim left") { return :left }
  if words.starts_with("Swim right") { :right } else { :stay }
}
