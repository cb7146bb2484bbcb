// The whole picture of a climb, with everything in it that's only for show.
import browser
import ../chick { Chick, Steer, ticks_per_second }
import ../climb { Climb, Happening }
import ../tangle { Tangle }
import ../thicket { Thicket }
import ./camera { Camera, Clearing }
import ./family
import ./greenery { Greenery }
import ./motion { Motion }
import ./nestling
import ./press { Press }
import ./rain_leaf
import ./scenery
import ./spot { Spot }
import ./spray { Spray }
import ./wood

// The chick sheds a visible drop each time that it has lost this much water.
const water_per_drop = 16

pub type Framing = chick | beside_title | whole_thicket | nest

pub type Scene {
  camera: Camera? = none,
  is_map: Bool = false,
  motion: Motion = Motion(),
  spray: Spray = Spray(),
  time: F64 = 0.0,
}

pub fn Scene.new() -> Scene { Scene {} }

// The climb waits for this, so that the player sees why the chick jumps.
pub fn Scene.has_hawk_come(self) -> Bool { @time > family.hawk_strikes - 0.45 }

// Keeps up with one tick of the climb, which began with the chick as `before`.
pub fn Scene.follow(edit self, climb: Climb, before: Chick, steer: Steer, happening: Happening?) {
  tangle = climb.thicket.tangle
  chick = climb.chick
  @motion.follow(tangle, before, chick, steer, 1.0 / F64(ticks_per_second))
  feet = @motion.feet(tangle, chick)
  back = feet + Spot(0.0, -30.0)
  if happening == :splashed { @spray.fling(feet, 36, 620.0) }
  if happening == :doused { @spray.fling(back, 14, 380.0) }
  if chick.is_under_leaf(tangle) and climb.ticks % 2 == 0 { @spray.drip(rain_leaf.lip_over(feet)) }
  if chick.water / water_per_drop < before.water / water_per_drop {
    if steer == :shake { @spray.fling(back, 2, 480.0) } else { @spray.drip(feet) }
  }
}

// Lets a frame's time pass. `screen` is the window's size.
pub fn Scene.advance(
  edit self,
  climb: Climb,
  framing: Framing,
  screen: Spot,
  clearing: Clearing,
  seconds: F64,
) {
  @time += seconds
  @is_map = framing == :whole_thicket
  @motion.advance(seconds)
  @spray.advance(seconds)
  feet = @motion.feet(climb.thicket.tangle, climb.chick)
  nest = Spot.from_point(climb.thicket.tangle.nest())
  home = family.area(climb.thicket.tangle)
  target = match framing {
    :chick => Camera.following(feet, screen).uncovering(feet, screen, clearing)
    :beside_title => Camera.beside_title(feet, screen)
    :whole_thicket => Camera.whole_thicket(nest, home, screen, clearing)
    :nest => Camera.on_nest(nest, home, screen, clearing)
  }

  eagerness = if climb.chick.place is :air(_, _, _) { 9.0 } else { 4.0 }
  @camera = (@camera else target).toward(target, 1.0 - (-eagerness * seconds).exp())
}

pub fn Scene.draw(self, edit press: Press, climb: Climb, backdrop: Greenery, screen: Spot) {
  camera = @camera else return
  press.load_sheet(camera, screen, min(window.device_pixel_ratio, 2.0))
  backdrop.draw(press)
  scenery.draw_sky(press, climb.lateness())
  @draw_branches(press, climb.thicket, climb.chick)
  @draw_birds(press, climb.thicket.tangle, climb.chick)
  scenery.draw_river(press, @time)
  @spray.draw(press)
  if @is_map {
    @draw_map_marks(press, climb.thicket, climb.chick, camera.zoom)
  }
}

fn Scene.draw_branches(self, press: Press, thicket: Thicket, chick: Chick) {
  tangle = thicket.tangle
  wood.draw_teal(press, tangle)
  wood.draw_pink(press, tangle, chick.water)
  if @motion.let_go is some(earlier) {
    wood.draw_twang(press, tangle, earlier, @motion.since_let_go)
  }

  rain_leaf.draw_all(press, tangle, chick, @time)
  wood.draw_bent(press, tangle, chick, @motion.settled())
  if not @is_map { wood.draw_marks(press, thicket, chick.water, none, Path2D()) }
}

fn Scene.draw_birds(self, press: Press, tangle: Tangle, chick: Chick) {
  feet = @motion.feet(tangle, chick)
  family.draw_parents(press, tangle, feet, @time)
  nestling.draw(press, feet, chick, @motion, @time)
  family.draw_nest(press, tangle)
  family.draw_hawk(press, tangle, @time)
}

// These go over everything else, since on a small map the chick or the river could hide a ring.
fn Scene.draw_map_marks(self, press: Press, thicket: Thicket, chick: Chick, zoom: F64) {
  tangle = thicket.tangle
  feet = @motion.feet(tangle, chick)
  is_high_up = feet.y < Spot.from_point(tangle.nest()).y / 2.0
  arrow = nestling.arrow_at(feet, is_high_up, zoom)
  wood.draw_marks(press, thicket, chick.water, zoom, arrow)
  nestling.draw_arrow(press, arrow, zoom)
}
