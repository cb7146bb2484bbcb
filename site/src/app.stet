// Wet Chick Climbing: steer a dripping hoatzin chick up a thicket that's printed in two inks.
import browser
import widgets/shortcuts
import widgets/tooltips
import ./cards
import ./controls { steer_for_key }
import ./frames
import ./game
import ./hud
import ./overlays
import ./picker
import ./saves
import ./sound
import ./steering

with sound.Audio = sound.WebAudio {}

// Nothing else can write a best time.
claim never uses Storage.set except [saves.save_time, sound.toggle]

// No sound can go round the check for Mute.
claim never uses sound.synthesize except [sound.play]

type Shortcut = map | start_over

const commands: List<shortcuts.Command<Shortcut>> = [
  shortcuts.Command { id: :map, label: "Map", keys: "m" },
  shortcuts.Command { id: :start_over, label: "Start over", keys: "r" },
]

var listener = shortcuts.Listener()

fn press_key(event: KeyEvent) {
  if game.mode == :title or event.ctrl or event.alt or event.meta { return }
  if steer_for_key(event.code) is some(steer) {
    event.prevent_default()
    steering.hold(:key(event.code), steer)
  } else if not event.repeat and @listener.press(event, commands) is some(shortcut) {
    match shortcut {
      :map => overlays.toggle_map()
      :start_over => game.play(game.address)
    }
  }
}

// The window hears a key go up even if the focus has left <main>, as for a failed save's notice.
fn release_keys() { window.on_keyup(event => steering.release(:key(event.code))) }

view Page() {
  <main
    class="light"
    class.on-map={overlays.shows_map}
    on.keydown={press_key(event)}
    on.mount={release_keys()}
  >
    <canvas role="img" aria-label="The thicket" on.mount={await frames.run(element)}></canvas>
    if game.mode == :title {
      <cards.Title/>
    } else {
      <hud.TopBar/>
      <hud.Remark/>
      <footer class="bottom-bar"><BottomBar/></footer>
    }
    if overlays.is_picking { <picker.Picker/> }
    <tooltips.Tooltips/>
  </main>
}

view BottomBar() {
  if overlays.shows_map {
    <cards.Paused/>
  } else if game.mode == :watching {
    <cards.Watching/>
  } else {
    match game.outcome {
      :climbing => {
        <hud.Advice/>
        <hud.Pads/>
      }
      :home => <cards.Home/>
      :benighted => <cards.Benighted/>
    }
  }
}
