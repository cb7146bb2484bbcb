// Holds all that the picture keeps in the browser's graphics: the press with its inks, and the
// backdrop. A restart of the graphics wipes both, so they have to be set up again.
import browser
import ./climb { Climb }
import ./print/greenery { Greenery }
import ./print/press { Press }
import ./print/scene { Scene }
import ./print/spot { Spot }

var inked_press: Press? = none
var backdrop: Greenery? = none

pub fn can_draw() -> Bool { @inked_press is not none }

pub fn set_up(canvas: HTMLCanvasElement) {
  @inked_press = Press.set_up(canvas)
  forget_backdrop()
}

pub fn take_down() { @inked_press = none }

// The next frame prints a new one.
pub fn forget_backdrop() { @backdrop = none }

pub fn draw(scene: Scene, climb: Climb, screen: Spot) {
  edit press = @inked_press else return
  if @backdrop?.suits(screen) != true {
    @backdrop = Greenery.around(climb.thicket.tangle, press, screen)
  }

  if @backdrop is some(backdrop) { scene.draw(edit press, climb, backdrop, screen) }
}
