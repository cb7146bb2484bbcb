// The loop that moves the game on, and draws it, in each of the browser's frames.
import browser
import ./easel
import ./game
import ./layout
import ./overlays
import ./pausing
import ./print/camera { Framing }
import ./print/spot { Spot }

// A hidden tab gets no frames, so a gap that's longer than this many seconds is cut short.
const longest_frame = 0.1

pub fn run(canvas: HTMLCanvasElement) {
  easel.set_up(canvas)
  pausing.pause_on_graphics_restart(canvas)
  var last_frame = await Window.next_frame()
  loop {
    now = await Window.next_frame()
    seconds = min((now - last_frame) / 1000.0, longest_frame)
    last_frame = now

    // The whole game stands still while the player can't see it.
    if not easel.can_draw() { continue }
    if not overlays.is_any_open { game.advance(seconds) }
    screen = layout.window_size()
    game.show(framing(screen), screen, seconds)
  }
}

fn framing(screen: Spot) -> Framing {
  if game.mode == :title { return layout.for_title(screen) }
  if overlays.shows_map { return layout.for_map(screen) }
  if game.outcome == :climbing { layout.for_climb(screen) } else { layout.for_ending(screen) }
}
