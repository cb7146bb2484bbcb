// Plays the page, and finds places on the print in its window.
import test_tabs { BoundingBox, BrowserTab, css, wait }
import ../address { Address, Series }
import ../chick { Chick, Steer, ticks_per_second }
import ../climb { Climb }
import ../course { ThicketNumber }
import ../point { Point }
import ../print/camera { Framing, Rows }
import ../print/scene { Scene }
import ../print/spot { Spot }
import ../route { Route }
import ./inks { Seen, ink_in_window }
import ./pilot { Pilot }
import ./playing { open_game }
import ./stored { store_deep_times, store_times }

// Frames that nobody reads get few pixels, which makes them quick.
const coarse = 0.25

// The camera never rests during a climb. So a test keeps a climb and a scene of its own in step
// with the page's, to know where in the window to look.
pub type Viewer {
  pub readonly tab: BrowserTab,
  pub readonly screen: Spot,
  pub readonly climb: Climb,
  scene: Scene = Scene(),
  pixel_ratio: F64 = coarse,
}

// Of the deep thickets, this can open the first four.
pub fn Viewer.new(
  number: ThicketNumber,
  width: Int,
  height: Int,
  series: Series = :riverbank,
  is_race: Bool = false,
) -> Viewer {
  address = Address { series, number }
  var times = List.filled_by(number - 1, index => (index + 1, 9000))
  tab = open_game()
  tab.resize(width, height, pixel_ratio: coarse)
  if is_race and series == :riverbank { times.push((number, 1704)) }
  if is_race and series == :deep { store_deep_times(tab, [(number, :wet, 9000)]) }
  store_times(tab, times)
  wait(500ms)
  tab.click("Thickets")
  tab.click(css(".picker li span", text: address.title()))
  climb = Climb(address.grow(), is_race: is_race)
  Viewer { tab, screen: Spot(F64(width), F64(height)), climb }
}

// Moves a climb and its scene on, as the page does.
pub fn tick(edit climb: Climb, edit scene: Scene, steer: Steer) {
  (before, sister_before) = (copy climb.chick, copy climb.sister)
  happening = climb.tick(steer)
  scene.follow_sister(climb, sister_before)
  scene.follow(climb, before, steer, happening)
}

// Lets a tenth of a second pass. With no `steer`, the chick follows the thicket's route.
pub fn Viewer.pass_frame(edit self, steer: Steer?, pixel_ratio: F64 = coarse) {
  if pixel_ratio != @pixel_ratio {
    @tab.resize(@screen.x.to_int_clamped(), @screen.y.to_int_clamped(), pixel_ratio: pixel_ratio)
    @pixel_ratio = pixel_ratio
  }

  wait(100ms)
  ticks = if @scene.has_hawk_come() { ticks_per_second / 10 } else { 0 }
  for _ in 0..ticks {
    tick(edit @climb, edit @scene, steer else @climb.guided_steer())
  }

  // These windows are tall enough that the bars don't move the camera.
  @scene.advance(@climb, :chick(Rows { top: 0.0, bottom: @screen.y }), @screen, 0.1)
}

pub fn Viewer.hold(edit self, steer: Steer, frames: Int) {
  key = if steer == :shake { "down" } else { steer.name }
  if steer != :stay { @tab.key_down(key) }
  for _ in 1..frames { @pass_frame(steer) }
  @pass_frame(steer, pixel_ratio: 1.0)
  if steer != :stay { @tab.key_up(key) }
}

// Call this on a new Viewer. It steers to the very tick, and only `settle` finds the camera again.
pub fn Viewer.follow(edit self, route: Route) {
  var pilot = Pilot(@tab)
  pilot.follow(route)
  while @climb.ticks < route.ticks() {
    tick(edit @climb, edit @scene, route.steer_at(@climb.ticks))
  }
}

// Plays the test's own climb on, as the page does behind a closing card.
pub fn Viewer.let_sister_finish(edit self) {
  while not @climb.is_at_rest() { tick(edit @climb, edit @scene, :stay) }
}

pub type Subject = whole_thicket | nest

// Resizes the window while the climb stands still, and waits for the camera to come to rest.
pub fn Viewer.settle(edit self, subject: Subject, width: Int, height: Int) {
  @screen = Spot(F64(width), F64(height))
  @tab.resize(width, height, pixel_ratio: coarse)
  wait(2500ms)
  @pixel_ratio = 2.0
  @tab.resize(width, height, pixel_ratio: @pixel_ratio)
  wait(100ms)
  (header, footer) = (@tab.bounding_box(css("header")), @tab.bounding_box(css("footer")))
  between = Rows { top: header.y + header.height, bottom: footer.y }
  framing: Framing = match subject {
    :whole_thicket if height <= 480 => :map_beside_bars(header.x + header.width)
    :whole_thicket => :map(between)
    :nest => :nest(between, @tab.bounding_box(css(".verdict")).x)
  }

  @scene.advance(@climb, framing, @screen, 2.6)
}

// Whether these places in the window are all inside it, with nothing over them or between them.
pub fn Viewer.is_uncovered(self, places: [Spot]) -> Bool {
  (xs, ys) = (places.map(it => it.x).sorted(), places.map(it => it.y).sorted())
  box = BoundingBox {
    x: xs[0],
    y: ys[0],
    width: xs[xs.size - 1] - xs[0],
    height: ys[ys.size - 1] - ys[0],
  }

  places.all(it => 0.0 <= it.x <= @screen.x and 0.0 <= it.y <= @screen.y)
    and not @tab.bounding_boxes(css(".slip, button")).any(cover => cover.overlaps(box))
}

pub fn Viewer.in_window(self, spot: Spot) -> Spot {
  (@scene.camera else panic("there's been no frame yet")).on_screen(spot, @screen)
}

pub fn Viewer.zoom(self) -> F64 { (@scene.camera else panic("there's been no frame yet")).zoom }

pub fn Viewer.ink_at(self, spot: Spot) -> Seen {
  seen = @in_window(spot)
  ink_in_window(@tab, seen.x, seen.y)
}

// Looks for the middles of the chick's neck and beak, where they'd be if its feet were at this
// point. They bob by two pixels as it walks.
pub fn Viewer.expect_chick_at(self, feet: Point) {
  motion = @scene.brood(@climb).player.motion
  droop = Spot(0.0, 5.0 * @climb.wetness())
  for part in [Spot(16.0, -47.0) + droop, Spot(31.0, -52.0) + droop] {
    tilted = Spot.polar(part.angle() + motion.tilt, part.length())
    expect @ink_at(Spot.from_point(feet) + Spot(tilted.x * motion.facing, tilted.y)) == :dark
  }
}

pub fn Viewer.sister(self) -> Chick { (@climb.sister else panic("this isn't a race")).chick }

pub fn Viewer.sisters_feet(self) -> Spot {
  @scene.brood(@climb).sisters_feet(@climb.thicket.tangle) else panic("this isn't a race")
}

// Reads a part of the sister, which is given as if she faced right with her feet at the origin.
pub fn Viewer.ink_on_sister(self, feet: Spot, part: Spot) -> Seen {
  motion = @scene.brood(@climb).sister?.motion else panic("this isn't a race")
  tilted = Spot.polar(part.angle() + motion.tilt, part.length())
  @ink_at(feet + Spot(tilted.x * motion.facing, tilted.y))
}

// Looks for both loops of her bow, and its knot.
pub fn Viewer.has_sister_at(self, feet: Spot) -> Bool {
  droop = Spot(0.0, 5.0 * F64(@sister().water) / 2000.0)
  [Spot(0.0, -74.0), Spot(17.0, -71.0), Spot(31.0, -81.0)].map(
    part => @ink_on_sister(feet, part + droop)
  ) == [:teal, :dark, :teal]
}
