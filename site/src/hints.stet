// Works out why the chick can't get on, so that the page can say so.
import ./branch { Water, sodden, whole }
import ./chick { Chick, Steer, stroke }
import ./tangle { Grip, Tangle }
import ./thicket { Thicket }

// A hint comes this far before the end of a branch, which leaves time to stop.
const warning = 1200

// No crossing in a thicket lasts for less water than this, so trying each such step finds them all.
const water_step = 100

pub table Hint | text: Str {
  swim_left    | "Swim left to the root."
  swim_right   | "Swim right to the root."
  under_left   | "Swim left under the root to its foot, then turn back."
  under_right  | "Swim right under the root to its foot, then turn back."
  weak_twig    | "This twig won't bear you past the cross. Shake off some water."
  too_heavy    | "No ring yet. You're too heavy, so wait or shake."
  too_light    | "You're too light to bow this one. Find a leaf, or take the plunge."
  dead_end     | "This end leads nowhere. Turn back."
}

pub fn hint_for(tangle: Tangle, chick: Chick) -> Hint? {
  if chick.place is :river(strokes) { return hint_in_river(tangle, strokes) }
  grip = try chick.grip()
  branch = tangle.branches[grip.branch]
  if grip.along == 0 {
    is_shut = branch.wood != :root and tangle.crossing(grip, chick.water) is none
    return if is_shut { :dead_end } else { none }
  }

  limit = branch.limit(chick.water)
  if grip.along < limit - warning { return none }
  if limit < whole { :weak_twig } else { hint_at_tip(tangle, grip, chick.water) }
}

// A root is climbed only by swimming over its foot toward its bank.
fn hint_in_river(tangle: Tangle, strokes: Int) -> Hint? {
  foot = try nearest_foot(tangle, strokes)
  if foot >= 0 {
    if strokes > foot { :under_left } else { :swim_right }
  } else {
    if strokes < foot { :under_right } else { :swim_left }
  }
}

// Of two that are as near, it's the one on the right. Both numbers are strokes from the middle.
fn nearest_foot(tangle: Tangle, strokes: Int) -> Int? {
  claim (result is none) == tangle.branches.all(it => it.wood != :root)
  claim if result is some(foot) {
    (any branch in tangle.branches { branch.wood == :root and branch.base.x / stroke == foot })
      and every branch in tangle.branches {
        other = branch.base.x / stroke
        branch.wood != :root
          or (foot - strokes).abs() < (other - strokes).abs()
          or ((foot - strokes).abs() == (other - strokes).abs() and foot >= other)
      }
  }

  feet = tangle.branches.filter(it => it.wood == :root).map(root => root.base.x / stroke)
  feet.min_by(foot => ((foot - strokes).abs(), -foot))
}

fn hint_at_tip(tangle: Tangle, grip: Grip, water: Water) -> Hint? {
  if tangle.way_on(grip.branch, water) is not none { return none }
  for other in 0..=sodden by water_step {
    if tangle.way_on(grip.branch, other) is none { continue }
    return if other < water { :too_heavy } else { :too_light }
  }

  :dead_end
}

// The page doesn't call this. It's the proof that from anywhere in the river, a chick that swims
// the way that the hint's words say gets onto a root.
pub fn follow_hints(thicket: Thicket, from_strokes: Int) -> Chick {
  claim terminates
  claim result.grip() is some(grip) and thicket.tangle.branches[grip.branch].wood == :root

  var chick = Chick { place: :river(from_strokes), water: sodden }
  while chick.place is :river(_) {
    decreases strokes_to_root(thicket.tangle, chick)

    chick = chick.step(thicket.tangle, way_named_by(hint_for(thicket.tangle, chick)))
  }

  chick
}

spec fn strokes_to_root(tangle: Tangle, chick: Chick) -> Int {
  :river(strokes) = chick.place else return 0
  foot = nearest_foot(tangle, strokes) else return 0
  (foot - strokes).abs() + 1
}

fn way_named_by(hint: Hint?) -> Steer {
  claim if hint is some(:swim_left | :under_left) { result == :left }
  claim if hint is some(:swim_right | :under_right) { result == :right }

  words = hint?.text else return :stay
  if words.starts_with("Swim left") { return :left }
  if words.starts_with("Swim right") { :right } else { :stay }
}
