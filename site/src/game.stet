// The state of the page, and the loop that moves it on.
import browser
import ./address { Address }
import ./chick { Steer, ticks_per_second }
import ./controls { Controls, Source }
import ./kinds { Kind }
import ./layout
import ./parents
import ./print/camera { Framing }
import ./print/greenery { Greenery }
import ./print/press { Press }
import ./print/scene { Scene }
import ./print/spot { Spot }
import ./saves
import ./sound
import ./stage { Mode, Stage }

// A hidden tab gets no frames, so a gap that's longer than this many seconds is cut short.
const longest_frame = 0.1

// This one has a twig and a leaf, so it shows off the most behind the title.
const title_thicket = Address.on_riverbank(3)

var stage = Stage(title_thicket.grow(), :title)
pub live mode = @stage.mode
pub live attempt = @stage.shown
pub live way = @stage.way
pub live has_kept_climb = @stage.kept is not none
pub var address = title_thicket
pub var shows_map = false
pub var is_picking = false
pub var remark: Text? = none
pub live outcome = @attempt.outcome()
pub live steer = if @mode == :playing { @held.steer() } else { @attempt.guided_steer(way: @way) }

// There's no press while the browser can't draw, and then the whole game stands still.
var inked_press: Press? = none
var backdrop: Greenery? = none
var picture = Scene()
var held = Controls()

// The part of a tick that the last frame left over.
var ticks_owed = 0.0

// The picture and the ticks owed, as they were when the player left their climb to watch.
var left_off = (Scene(), 0.0)

pub fn play(thicket: Address) {
  sound.wake()
  begin(thicket, :playing)
}

pub fn watch(way: Kind = :mixed) {
  if @mode == :playing { @left_off = (@picture, @ticks_owed) }
  @stage.watch(way)
  change_scene()
}

pub fn go_back_to_climb() {
  @stage.go_back()
  change_scene()
  (@picture, @ticks_owed) = @left_off
  @shows_map = true
}

fn begin(thicket: Address, mode: Mode) {
  grown = if thicket == @address { @attempt.thicket } else { thicket.grow() }
  @stage = Stage(grown, mode, has_saved_time: saves.bests.has_time(thicket))
  @address = thicket
  change_scene()
}

fn change_scene() {
  @shows_map = false
  @is_picking = false
  @remark = none
  @backdrop = none
  @picture = Scene()
  @ticks_owed = 0.0
  release_pads()
}

pub fn toggle_map() {
  @shows_map = not @shows_map
  release_pads()
}

pub fn set_picking(is_picking: Bool) {
  @is_picking = is_picking
  release_pads()
}

pub fn hold(source: Source, steer: Steer) { @held.hold(source, steer) }

pub fn release(source: Source) { @held.release(source) }

// A finger that's lifted from a pad which has gone is never reported.
fn release_pads() { @held.release_pointers() }

// A page that's left by Back, or hidden behind another app, may get no blur.
task pause_on_leaving {
  loop {
    await Window.wait_for(["blur", "pagehide", "visibilitychange"])

    // A key that's let go anywhere else is never reported.
    @held = Controls()
    wait_on_map()
  }
}

fn wait_on_map() {
  if @mode == :playing and @attempt.is_under_way() and not @shows_map { toggle_map() }
}

fn lose_picture() {
  @inked_press = none
  wait_on_map()
}

// A restart of the browser's graphics wipes the inks and the backdrop along with the canvas, so
// they're made again. The player may have closed the map meanwhile.
fn set_up_picture(canvas: HTMLCanvasElement) {
  @inked_press = Press.set_up(canvas)
  @backdrop = none
  wait_on_map()
}

task replay_title {
  run while @mode == :title and @outcome == :home and not @is_picking

  await sleep(3s)
  begin(@address, :title)
}

pub fn run(canvas: HTMLCanvasElement) {
  set_up_picture(canvas)
  canvas.on_contextlost(_ => lose_picture())
  canvas.on_contextrestored(_ => set_up_picture(canvas))
  var last_frame = await Window.next_frame()
  loop {
    now = await Window.next_frame()
    seconds = min((now - last_frame) / 1000.0, longest_frame)
    last_frame = now
    if @inked_press is none { continue }
    if @picture.has_hawk_come() and not @shows_map and not @is_picking { advance(seconds) }
    draw(seconds)
  }
}

fn advance(seconds: F64) {
  @ticks_owed += seconds * F64(ticks_per_second)
  while @ticks_owed >= 1.0 {
    @ticks_owed -= 1.0
    tick()
  }
}

fn tick() {
  if @attempt.is_at_rest() { return }
  steering = @steer
  before = copy @attempt.chick
  sister_before = copy @attempt.sister
  happening = @stage.tick(steering)
  @picture.follow_sister(@attempt, sister_before)
  if before.place == :nest { return }
  if happening == :arrived and @stage.mode == :playing { saves.save_time(@address, @stage) }
  @picture.follow(@attempt, before, steering, happening)
  if @mode != :title { sound.follow(@attempt, before, steering, happening) }
  if happening is some(news) and parents.remark(@attempt, news) is some(line) { call_down(line) }
}

action call_down(line: Text) {
  restart if running

  @remark = line
  await sleep(3s)
  @remark = none
}

fn draw(seconds: F64) {
  edit press = @inked_press else return
  screen = layout.window_size()
  if @backdrop?.suits(screen) != true {
    @backdrop = Greenery.around(@attempt.thicket.tangle, press, screen)
  }

  @picture.advance(@attempt, framing(screen), screen, seconds)
  if @backdrop is some(backdrop) { @picture.draw(edit press, @attempt, backdrop, screen) }
}

fn framing(screen: Spot) -> Framing {
  if @mode == :title { return layout.for_title(screen) }
  if @shows_map { return layout.for_map(screen) }
  if @outcome == :climbing { layout.for_climb(screen) } else { layout.for_ending(screen) }
}
