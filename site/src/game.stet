// The climb that's on show: how one begins, and what each of its ticks sets off.
import ./address { Address }
import ./chick { ticks_per_second }
import ./easel
import ./kinds { Kind }
import ./overlays
import ./parents
import ./print/camera { Framing }
import ./print/scene { Scene }
import ./print/spot { Spot }
import ./saves
import ./sound
import ./stage { Mode, Stage }
import ./steering

// This one has a twig and a leaf, so it shows off the most behind the title.
const title_thicket = Address.on_riverbank(3)

var stage = Stage(title_thicket.grow(), :title)
pub live mode = @stage.mode
pub live attempt = @stage.shown
pub live way = @stage.way
pub live has_kept_climb = @stage.kept is not none
pub var address = title_thicket
pub var remark: Text? = none
pub live outcome = @attempt.outcome()
pub live steer = if @mode == :playing { steering.steer } else { @attempt.guided_steer(way: @way) }

var picture = Scene()

// The part of a tick that the last frame left over.
var ticks_owed = 0.0

// The picture and the ticks owed, as they were when the player left their climb to watch.
var left_off = (Scene(), 0.0)

pub fn play(thicket: Address) {
  sound.wake()
  begin(thicket, :playing)
}

pub fn watch(way: Kind = :mixed) {
  if @mode == :playing { @left_off = (@picture, @ticks_owed) }
  @stage.watch(way)
  change_scene()
}

pub fn go_back_to_climb() {
  @stage.go_back()
  change_scene()
  (@picture, @ticks_owed) = @left_off
  overlays.set_map(true)
}

fn begin(thicket: Address, mode: Mode) {
  grown = if thicket == @address { @attempt.thicket } else { thicket.grow() }
  @stage = Stage(grown, mode, has_saved_time: saves.bests.has_time(thicket))
  @address = thicket
  change_scene()
}

fn change_scene() {
  overlays.close_all()
  easel.forget_backdrop()
  @remark = none
  @picture = Scene()
  @ticks_owed = 0.0
}

task replay_title {
  run while @mode == :title and @outcome == :home and not overlays.is_picking

  await sleep(3s)
  begin(@address, :title)
}

pub fn advance(seconds: F64) {
  if not @picture.has_hawk_come() { return }
  @ticks_owed += seconds * F64(ticks_per_second)
  while @ticks_owed >= 1.0 {
    @ticks_owed -= 1.0
    tick()
  }
}

fn tick() {
  if @attempt.is_at_rest() { return }
  steered = @steer
  before = copy @attempt.chick
  sister_before = copy @attempt.sister
  happening = @stage.tick(steered)
  @picture.follow_sister(@attempt, sister_before)
  if before.place == :nest { return }
  if happening == :arrived and @stage.mode == :playing { saves.save_time(@address, @stage) }
  @picture.follow(@attempt, before, steered, happening)
  if @mode != :title { sound.follow(@attempt, before, steered, happening) }
  if happening is some(news) and parents.remark(@attempt, news) is some(line) { call_down(line) }
}

action call_down(line: Text) {
  restart if running

  @remark = line
  await sleep(3s)
  @remark = none
}

// The picture goes on moving even while the climb is paused.
pub fn show(framing: Framing, screen: Spot, seconds: F64) {
  @picture.advance(@attempt, framing, screen, seconds)
  easel.draw(@picture, @attempt, screen)
}
