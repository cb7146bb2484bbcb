// What the game promises its player about bending and falling. `Chick.step` claims each of these.
import ./branch { sodden, whole }
import ./chick { Chick, Steer, grace }
import ./tangle { Tangle }

// If the chick is on a branch, it's within the solid part of that branch's pink.
pub spec fn is_borne(tangle: Tangle, chick: Chick) -> Bool {
  grip = chick.grip() else return true
  grip.branch < tangle.branches.size
    and grip.along <= tangle.branches[grip.branch].limit(chick.water)
}

// A chick that walks off a ringed tip gets the hold that the ring stood for.
pub spec fn rings_hold(tangle: Tangle, chick: Chick, steer: Steer, next: Chick) -> Bool {
  grip = chick.grip() else return true
  if grip.along < whole or steer.direction != tangle.branches[grip.branch].heading() { return true }
  hold = tangle.way_on(grip.branch, chick.water) else return true
  next.grip() == hold
}

// The chick never falls by waiting, shaking, drying or being soaked. It has to have used up its
// grace, and still be pushing outward on a branch that has no ring.
pub spec fn falls_are_earned(tangle: Tangle, chick: Chick, steer: Steer, next: Chick) -> Bool {
  if chick.place is :air(_, _, _) or next.place is not :air(_, _, _) { return true }
  :perch(grip, teeter) = chick.place else return false
  teeter >= grace
    and steer.direction == tangle.branches[grip.branch].heading()
    and tangle.way_on(grip.branch, chick.water) is none
}

// A falling chick keeps going straight down, until it's in the river and sodden.
pub spec fn falls_end_in_a_soaking(chick: Chick, next: Chick) -> Bool {
  :air(strokes, height, _) = chick.place else return true
  next == Chick { place: :river(strokes), water: sodden }
    or (next.place is :air(same, lower, _) and same == strokes and 0 < lower < height)
}

// Nothing stops a chick from swimming back to the middle of the river, where it began. A step can't
// change the tangle, so by then a fall has cost nothing but time.
pub spec fn swimmers_can_start_over(chick: Chick, steer: Steer, next: Chick) -> Bool {
  :river(strokes) = chick.place else return true
  is_inward = (strokes > 0 and steer == :left) or (strokes < 0 and steer == :right)
  if not is_inward { return true }
  next.water == sodden and next.place is :river(nearer) and nearer.abs() == strokes.abs() - 1
}
