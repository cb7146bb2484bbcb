// Reads the view that's played in back off the canvas.
import json
import test_tabs { BrowserTab, wait }
import ../branch { whole }
import ../playing { open_game }
import ../records { Records }
import ../riverbank { ThicketNumber }
import ./inks { Seen, ink_in_window }

with test_tabs

// Frames that nobody reads get few pixels, which makes them quick.
const coarse = 0.25

// The camera never rests in this view. So a test keeps a climb and a scene of its own in step with
// the page's, to know where in the window to look.
type Viewer { tab: BrowserTab, screen: Spot, climb: Climb, scene: Scene = Scene() }

fn Viewer.new(number: ThicketNumber, width: Int, height: Int) -> Viewer {
  var records = Records {}
  for earlier in 1..number { records.note(earlier, 9000) }
  tab = open_game()
  tab.resize(width, height, pixel_ratio: coarse)
  tab.store(:local, "records", json.encode(records))
  wait(500ms)
  tab.click("Thickets")
  tab.click("{number}. {riverbank.name(number)}")
  Viewer { tab, screen: Spot(F64(width), F64(height)), climb: Climb(riverbank.grow(number)) }
}

// Lets a tenth of a second pass. With no `steer`, the chick follows the thicket's route.
fn Viewer.pass_frame(edit self, steer: Steer?) {
  wait(100ms)
  ticks = if @scene.has_hawk_come() { ticks_per_second / 10 } else { 0 }
  for _ in 0..ticks {
    before = copy @climb.chick
    steering = steer else @climb.guided_steer()
    happening = @climb.tick(steering)
    @scene.follow(@climb, before, steering, happening)
  }

  @scene.advance(@climb, :chick, @screen, 0.1)
}

// Lets one more frame pass, and prints it finely enough to be read.
fn Viewer.pass_sharp_frame(edit self, steer: Steer?, pixel_ratio: F64) {
  @set_pixel_ratio(pixel_ratio)
  @pass_frame(steer)
  @set_pixel_ratio(coarse)
}

fn Viewer.set_pixel_ratio(self, pixel_ratio: F64) {
  @tab.resize(@screen.x.to_int_clamped(), @screen.y.to_int_clamped(), pixel_ratio: pixel_ratio)
}

fn Viewer.hold(edit self, steer: Steer, frames: Int) {
  if steer != :stay { @tab.key_down(steer.name) }
  for _ in 1..frames { @pass_frame(steer) }
  @pass_sharp_frame(steer, 1.0)
  if steer != :stay { @tab.key_up(steer.name) }
}

fn Viewer.in_window(self, spot: Spot) -> Spot {
  (@scene.camera else panic("there's been no frame yet")).on_screen(spot, @screen)
}

fn Viewer.ink_at(self, spot: Spot) -> Seen {
  seen = @in_window(spot)
  ink_in_window(@tab, seen.x, seen.y)
}

// The places are worked out by hand from storeys.stet, for a chick with 1545 of its 2000 water.
test "in a mirrored thicket, a chick that's steered up a cane stands on it where it's bent" {
  set_time_limit(120s)
  var viewer = Viewer(4, 1280, 860)
  viewer.hold(:stay, 40)
  expect viewer.ink_at(Spot(-270.0, -180.0)) == :teal
    and viewer.ink_at(Spot(-252.5, -132.5)) == :pink

  // This column is just behind where the chick's feet will be, which is 172 pixels up.
  column = [170.4, 180.4, 192.4, 204.4, 220.4, 232.4].map(y => Spot(-136.6, -y))
  expect column.all(spot => viewer.ink_at(spot) == :paper)
  viewer.hold(:left, 27)
  viewer.hold(:right, 18)
  expect viewer.climb.chick.water == 1545
  expect viewer.ink_at(Spot(-270.0, -180.0)) == :teal
  expect [150.5, 145.5, 139.5, 134.5].map(y => viewer.ink_at(Spot(-256.2, -y)))
    == [:paper, :dark, :dark, :paper]

  // From the bottom, it crosses the cane, the chick's leg and body, a gap and then its crest.
  expect column.map(spot => viewer.ink_at(spot)) == [:dark, :dark, :dark, :dark, :paper, :pink]
}
