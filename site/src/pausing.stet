// Pauses a climb when the player leaves the page, or the picture is lost.
import browser
import ./easel
import ./game
import ./overlays
import ./steering

// A page that's left by Back, or hidden behind another app, may get no blur.
task pause_on_leaving {
  loop {
    await Window.wait_for(["blur", "pagehide", "visibilitychange"])

    // A key that's let go anywhere else is never reported.
    steering.release_all()
    wait_on_map()
  }
}

pub fn pause_on_graphics_restart(canvas: HTMLCanvasElement) {
  canvas.on_contextlost(_ => {
    easel.take_down()
    wait_on_map()
  })

  // The player may have closed the map meanwhile.
  canvas.on_contextrestored(_ => {
    easel.set_up(canvas)
    wait_on_map()
  })
}

fn wait_on_map() {
  if game.mode == :playing and game.attempt.is_under_way() and not overlays.shows_map {
    overlays.set_map(true)
  }
}
