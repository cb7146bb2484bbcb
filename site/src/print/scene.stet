// The whole picture of a climb, with everything in it that's only for show.
import ../chick { Chick, Steer, ticks_per_second }
import ../climb { Climb }
import ./camera { Camera }
import ./motion { Motion }
import ./nestling
import ./press { Press }
import ./scenery { Scenery }
import ./spot { Spot }
import ./wood

pub type Scene { camera: Camera? = none, motion: Motion = Motion(), time: F64 = 0.0 }

pub fn Scene.new() -> Scene { Scene {} }

// Keeps up with one tick of the climb, which began with the chick as `before`.
pub fn Scene.follow(edit self, climb: Climb, before: Chick, steer: Steer) {
  @motion.follow(climb.thicket.tangle, before, climb.chick, steer, 1.0 / F64(ticks_per_second))
}

// Lets a frame's time pass. `screen` is the window's size.
pub fn Scene.advance(edit self, climb: Climb, screen: Spot, seconds: F64) {
  @time += seconds
  target = Camera.following(@motion.feet(climb.thicket.tangle, climb.chick), screen)
  eagerness = if climb.chick.place is :air(_, _, _) { 9.0 } else { 4.0 }
  @camera = (@camera else target).toward(target, 1.0 - (-eagerness * seconds).exp())
}

pub fn Scene.draw(self, edit press: Press, climb: Climb, greenery: Scenery, screen: Spot) {
  tangle = climb.thicket.tangle
  chick = climb.chick
  press.load_sheet(@camera else return, screen)
  scenery.draw_sky(press, climb.lateness())
  greenery.draw(press)
  wood.draw_teal(press, tangle)
  wood.draw_pink(press, tangle, chick.water)
  if @motion.let_go is some(earlier) {
    wood.draw_twang(press, tangle, earlier, @motion.since_let_go)
  }

  wood.draw_bent(press, tangle, chick, @motion.settled())
  wood.draw_marks(press, tangle, chick.water)
  nestling.draw(press, @motion.feet(tangle, chick), chick, @motion, @time)
  scenery.draw_river(press, @time)
}
