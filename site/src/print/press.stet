// A two-ink press: grainy teal, grainy pink, the dark where they overprint, and the bare paper.
import browser
import random
import ./camera { Camera }
import ./shapes { box }
import ./spot { Spot }

const paper_color = "#f7f0df"
const tile_size = 192

// `cover` is how much of the paper an ink hides on average, and `grain` is how far that varies from
// one speck to the next. Pink goes on second, and darkens any teal that's under it.
pub table Ink | rgb: Int | cover: F64 | grain: F64 | overprints: Bool {
  teal        | 0x008a8c | 0.98       | 0.3        | false
  teal_half   | 0x008a8c | 0.48       | 0.3        | false
  teal_faint  | 0x008a8c | 0.11       | 0.16       | false
  pink        | 0xff4f9e | 0.98       | 0.3        | true
  pink_half   | 0xff4f9e | 0.44       | 0.3        | true
  pink_faint  | 0xff4f9e | 0.13       | 0.13       | true
  both        | 0x102a56 | 1.04       | 0.24       | false
  paper       | 0xf7f0df | 1.0        | 0.0        | false
}

pub type Press {
  pub pen: CanvasRenderingContext2D,
  plates: List<CanvasPattern>,
  // The corners of the part of the print that's in the window.
  pub readonly top_left: Spot = Spot {},
  pub readonly bottom_right: Spot = Spot {},
}

pub fn Press.set_up(canvas: HTMLCanvasElement) -> Press? {
  pen = try canvas.get_context("2d", alpha: false)
  var plates = List<CanvasPattern>()
  for ink in Ink.all {
    plates.push(try pen.create_pattern(try grain_tile(ink), "repeat"))
  }

  Press { pen, plates }
}

// Another press with the same inks, whose canvas isn't on the page.
pub fn Press.with_new_canvas(self) -> Press? {
  Press {
    pen: try document.create_element("canvas").get_context("2d", alpha: false),
    plates: @plates,
  }
}

fn grain_tile(ink: Ink) -> OffscreenCanvas? {
  var rng = random.new(Int(ink)), specks = List<u8>()
  for _ in 0..tile_size * tile_size {
    cover = ink.cover + ink.grain * 1.3 * (rng.float() - rng.float())
    specks.extend([u8.wrap(ink.rgb >> 16), u8.wrap(ink.rgb >> 8), u8.wrap(ink.rgb)])
    specks.push(u8((cover * 255.0).to_int_clamped(0, 255)))
  }

  tile = OffscreenCanvas(tile_size, tile_size)
  pen = try tile.get_context("2d")
  pen.put_image_data(ImageData(Uint8ClampedArray(specks), tile_size), 0, 0)
  tile
}

// Starts a frame on blank paper. The canvas gets `density` pixels for each of `screen`'s.
pub fn Press.load_sheet(edit self, camera: Camera, screen: Spot, density: F64) {
  width = (screen.x * density).round().to_int_clamped()
  height = (screen.y * density).round().to_int_clamped()
  canvas = @pen.canvas
  if canvas.width != width { canvas.width = width }
  if canvas.height != height { canvas.height = height }

  @pen.reset_transform()
  @pen.global_composite_operation = :source_over
  @pen.fill_style = paper_color
  @pen.fill_rect(0, 0, width, height)
  @pen.image_smoothing_enabled = false
  @pen.line_cap = :round
  @pen.line_join = :round

  // The grain would shimmer if it moved by part of a pixel, or changed size with the zoom.
  origin = camera.on_screen(Spot {}, screen) * density
  scale = camera.zoom * density
  @pen.set_transform(scale, 0, 0, scale, origin.x.round(), origin.y.round())
  for plate in @plates { plate.set_transform(a: 1.0 / scale, d: 1.0 / scale) }

  @top_left = camera.center - screen / (2.0 * camera.zoom)
  @bottom_right = camera.center + screen / (2.0 * camera.zoom)
}

// Copies what another press has printed, to the same place on this print.
pub fn Press.paste(self, other: Press) {
  size = other.bottom_right - other.top_left
  @pen.global_composite_operation = :source_over
  @pen.image_smoothing_enabled = true
  @pen.draw_image(other.pen.canvas, other.top_left.x, other.top_left.y, size.x, size.y)
  @pen.image_smoothing_enabled = false
}

pub fn Press.shows(self, spot: Spot, margin: F64) -> Bool {
  @top_left.x - margin < spot.x < @bottom_right.x + margin
    and @top_left.y - margin < spot.y < @bottom_right.y + margin
}

pub fn Press.fill(self, ink: Ink, shape: Path2D) {
  @pen.fill_style = @inked(ink)
  @pen.fill(shape)
}

// Leaves a rim of bare paper round the shape, so that it stands out from whatever is behind it.
pub fn Press.fill_outlined(self, ink: Ink, shape: Path2D) {
  @stroke(:paper, 3.0, shape)
  @fill(:paper, shape)
  @fill(ink, shape)
}

pub fn Press.stroke(self, ink: Ink, width: F64, shape: Path2D) {
  @pen.stroke_style = @inked(ink)
  @pen.line_width = width
  @pen.stroke(shape)
}

// Runs `draw` with the origin at `at`. A `facing` of -1 mirrors it, and `tilt` turns it nose down.
pub fn Press.placed(self, at: Spot, facing: F64, tilt: F64, draw: fn()) {
  @pen.save()
  @pen.translate(at.x, at.y)
  @pen.scale(facing, 1)
  @pen.rotate(tilt)
  draw()
  @pen.restore()
}

// Runs `draw`, and keeps its ink out of `shape`.
pub fn Press.sparing(self, shape: Path2D, draw: fn()) {
  rest = box(@top_left, @bottom_right)
  rest.add_path(shape)
  @pen.save()
  @pen.clip(rest, :evenodd)
  draw()
  @pen.restore()
}

fn Press.inked(self, ink: Ink) -> CanvasPattern {
  @pen.global_composite_operation = if ink.overprints { :multiply } else { :source_over }
  @plates[Int(ink)]
}
