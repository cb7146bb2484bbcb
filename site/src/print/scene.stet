// The whole picture of a climb, with everything in it that's only for show.
import browser
import ../chick { Chick, Steer, ticks_per_second }
import ../climb { Climb, Happening }
import ../sister { Sister }
import ../tangle { Tangle }
import ../thicket
import ./brood { Bird, Brood }
import ./camera { Camera, Framing }
import ./family
import ./greenery { Greenery }
import ./map
import ./marks
import ./motion { Motion }
import ./nestling
import ./press { Press }
import ./rain_leaf
import ./scenery
import ./spot { Spot }
import ./spray { Spray }
import ./wood

// The chick sheds a visible drop each time that it has lost this much water.
const water_per_drop = 16

const tick_time = 1.0 / F64(ticks_per_second)

pub type Scene {
  pub readonly camera: Camera? = none,
  is_map: Bool = false,
  motion: Motion = Motion(),
  sisters_motion: Motion = Motion(),
  spray: Spray = Spray(),
  time: F64 = 0.0,
}

pub fn Scene.new() -> Scene { Scene {} }

// The climb waits for this, so that the player sees why the chick jumps.
pub fn Scene.has_hawk_come(self) -> Bool { @time > family.hawk_strikes - 0.45 }

// Keeps up with one tick of the climb, which began with the chick as `before`.
pub fn Scene.follow(edit self, climb: Climb, before: Chick, steer: Steer, happening: Happening?) {
  tangle = climb.thicket.tangle
  chick = climb.chick
  @motion.follow(tangle, before, chick, steer, tick_time)
  feet = @motion.feet(tangle, chick)
  if happening == :splashed { @spray.fling(feet, 36, 620.0) }
  @shed_water(tangle, before, chick, steer, feet, climb.ticks)
}

// Keeps up with the sister in that same tick, which began with her as `before`.
pub fn Scene.follow_sister(edit self, climb: Climb, before: Sister?) {
  (some(earlier), some(sister)) = (before, climb.sister) else return
  if sister == earlier { return }
  tangle = climb.thicket.tangle
  steer = climb.thicket.route.steer_at(earlier.ticks)
  @sisters_motion.follow(tangle, earlier.chick, sister.chick, steer, tick_time, player: climb.chick)
  feet = @brood(climb).sisters_feet(tangle) else return
  @shed_water(tangle, earlier.chick, sister.chick, steer, feet, sister.ticks)
}

fn Scene.shed_water(
  edit self,
  tangle: Tangle,
  before: Chick,
  chick: Chick,
  steer: Steer,
  feet: Spot,
  ticks: Int,
) {
  back = feet + Spot(0.0, -30.0)
  if chick.is_under_leaf(tangle) {
    if not before.is_under_leaf(tangle) { @spray.fling(back, 14, 380.0) }
    if ticks % 2 == 0 { @spray.drip(rain_leaf.lip_over(feet)) }
  }

  if chick.water / water_per_drop < before.water / water_per_drop {
    if steer == :shake { @spray.fling(back, 2, 480.0) } else { @spray.drip(feet) }
  }
}

pub fn Scene.brood(self, climb: Climb) -> Brood {
  Brood {
    player: Bird { chick: climb.chick, motion: @motion },
    sister: climb.sister.map(sister => Bird { chick: sister.chick, motion: @sisters_motion }),
  }
}

// Lets a frame's time pass. `screen` is the window's size.
pub fn Scene.advance(edit self, climb: Climb, framing: Framing, screen: Spot, seconds: F64) {
  @time += seconds
  @is_map = framing is :map(_) | :map_beside_bars(_)
  @motion.advance(seconds)
  @sisters_motion.advance(seconds)
  @spray.advance(seconds)
  feet = @motion.feet(climb.thicket.tangle, climb.chick)
  nest = Spot.from_point(climb.thicket.tangle.nest())
  home = family.area(climb.thicket.tangle, climb.sister is not none)
  target = framing.camera(feet, nest, home, screen)
  eagerness = if climb.chick.place is :air(_, _, _) { 9.0 } else { 4.0 }
  @camera = (@camera else target).toward(target, 1.0 - (-eagerness * seconds).exp())
}

pub fn Scene.draw(self, edit press: Press, climb: Climb, backdrop: Greenery, screen: Spot) {
  camera = @camera else return
  press.load_sheet(camera, screen, min(window.device_pixel_ratio, 2.0))
  (thicket, brood) = (climb.thicket, @brood(climb))
  @draw_background(press, climb, backdrop, brood)

  // On a small map the chick or the river could hide a ring, so there the marks go on top.
  if @is_map {
    @draw_foreground(press, thicket.tangle, brood)
    map.draw(press, thicket, brood, camera.zoom)
  } else {
    marks.draw(press, thicket, climb.chick.water)
    @draw_foreground(press, thicket.tangle, brood)
  }
}

// The marks are the player's, so the sister goes here, where she can't hide them.
fn Scene.draw_background(self, press: Press, climb: Climb, backdrop: Greenery, brood: Brood) {
  backdrop.draw(press)
  scenery.draw_sky(press, climb.lateness())
  @draw_branches(press, climb.thicket.tangle, brood)
  @draw_sister(press, climb.thicket.tangle, brood)
}

fn Scene.draw_branches(self, press: Press, tangle: Tangle, brood: Brood) {
  wood.draw_teal(press, tangle)
  wood.draw_pink(press, tangle, brood.player.chick.water)
  wood.draw_twangs(press, tangle, brood)
  rain_leaf.draw_all(press, tangle, brood, @time)
  wood.draw_bent(press, tangle, brood)
}

// She's a second ahead, so that the two chicks don't bob and blink as one.
fn Scene.draw_sister(self, press: Press, tangle: Tangle, brood: Brood) {
  (some(sister), some(feet)) = (brood.sister, brood.sisters_feet(tangle)) else return
  nestling.draw(press, feet, sister, :sister, @time + 1.0)
}

fn Scene.draw_foreground(self, press: Press, tangle: Tangle, brood: Brood) {
  feet = brood.players_feet(tangle)
  family.draw_parents(press, tangle, feet, @time)
  nestling.draw(press, feet, brood.player, :player, @time)
  family.draw_nest(press, tangle, brood.sister is not none)
  family.draw_hawk(press, tangle, @time)
  scenery.draw_river(press, @time)
  @spray.draw(press)
}
