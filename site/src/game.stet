// The state of the page, and the loop that moves it on.
import browser
import ./chick { Steer, ticks_per_second }
import ./climb { Climb }
import ./controls { Controls, Source }
import ./print/press { Press }
import ./print/scene { Scene }
import ./print/scenery { Scenery }
import ./print/spot { Spot }
import ./riverbank

// A hidden tab gets no frames, so a gap that's longer than this many seconds is cut short.
const longest_frame = 0.1

pub var attempt = Climb(riverbank.grow(1))
var greenery: Scenery? = none
var picture = Scene()
var held = Controls()

// The part of a tick that the last frame left over.
var ticks_owed = 0.0

pub fn hold(source: Source, steer: Steer) { @held.hold(source, steer) }

pub fn release(source: Source) { @held.release(source) }

// A key that's let go in another window is never reported.
task release_on_blur {
  loop {
    await Window.wait_for(["blur"])
    @held = Controls()
  }
}

pub fn run(canvas: HTMLCanvasElement) {
  var press = Press.set_up(canvas) else return
  var last_frame = await Window.next_frame()
  loop {
    now = await Window.next_frame()
    seconds = min((now - last_frame) / 1000.0, longest_frame)
    last_frame = now
    advance(seconds)
    draw(edit press, seconds)
  }
}

fn advance(seconds: F64) {
  @ticks_owed += seconds * F64(ticks_per_second)
  while @ticks_owed >= 1.0 {
    @ticks_owed -= 1.0
    tick()
  }
}

fn tick() {
  if @attempt.outcome() != :climbing { return }
  steer = @held.steer()
  before = copy @attempt.chick
  happening = @attempt.tick(steer)
  @picture.follow(@attempt, before, steer, happening)
}

fn draw(edit press: Press, seconds: F64) {
  (width, height) = Window.size()
  screen = Spot(F64(max(width, 1)), F64(max(height, 1)))
  if @greenery is none { @greenery = Scenery.around(@attempt.thicket.tangle) }
  @picture.advance(@attempt, screen, seconds)
  if @greenery is some(greenery) { @picture.draw(edit press, @attempt, greenery, screen) }
}
