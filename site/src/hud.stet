// What's shown over the print during a climb.
import icons { Icon }
import ./chick { Steer }
import ./game
import ./hints { hint_for }
import ./overlays
import ./sound
import ./steering
import ./words

pub view TopBar() {
  live seconds_left = game.attempt.seconds_to_dusk()
  live percent_wet = (game.attempt.wetness() * 100.0).round()

  <header class="top-bar">
    <h1 class="slip">{game.address.title()}</h1>
    <div class="slip gauges">
      <p class="wetness">
        {words.wetness(game.attempt.chick.water)}
        <span class="level"><span style.width="{@percent_wet}%"></span></span>
      </p>
      <p role="timer" class.late={@seconds_left <= 15}>
        "Dusk in " <b>{words.clock(@seconds_left)}</b>
      </p>
    </div>
    <Tools/>
  </header>
}

view Tools() {
  <div class="tools">
    <button
      aria-label="Map"
      data-tip="Map"
      data-tip-keys="M"
      aria-pressed={overlays.shows_map}
      on.click={overlays.toggle_map()}
    >
      <Icon name={icons.map}/>
    </button>
    <button
      aria-label="Start over"
      data-tip="Start over"
      data-tip-keys="R"
      on.click={game.play(game.address)}
    >
      <Icon name={icons.rotate_ccw}/>
    </button>
    <button aria-label="Thickets" data-tip="Thickets" on.click={overlays.set_picking(true)}>
      <Icon name={icons.trees}/>
    </button>
    <button
      aria-label={if sound.is_on { "Mute" } else { "Unmute" }}
      data-tip="Sound"
      on.click={sound.toggle()}
    >
      <Icon name={if sound.is_on { icons.volume_2 } else { icons.volume_x }}/>
    </button>
  </div>
}

// The thicket's advice stays up until the chick has climbed out, and then there are only hints.
pub view Advice() {
  live is_new = game.attempt.falls == 0 and game.attempt.chick.grip() is none
  live hint = hint_for(game.attempt.thicket.tangle, game.attempt.chick)

  <div role="status">
    if @is_new {
      <p class="slip">{game.address.advice()}</p>
    } else if @hint is some(hint) {
      <p class="slip">{hint.text}</p>
    }
  </div>
}

pub view Remark() {
  if game.outcome == :climbing and not overlays.shows_map and game.remark is some(line) {
    <q class="remark">{line}</q>
  }
}

pub view Pads() {
  <div class="pads">
    <Pad steer={:left} label="Left"><Icon name={icons.arrow_left}/></Pad>
    <Pad steer={:shake} label="Shake"><Icon name={icons.arrow_down}/>"Shake"</Pad>
    <Pad steer={:right} label="Right"><Icon name={icons.arrow_right}/></Pad>
  </div>
}

// The keyboard has its own keys for these, so Tab skips them. Handling pointermove makes a pad
// follow its pointer, so that it's still released if that slides off.
view Pad(steer: Steer, label: Str, children: view()) {
  <button
    tabindex="-1"
    aria-label={label}
    aria-pressed={game.steer == steer}
    on.pointerdown={if event.button == 0 { steering.hold(:pointer(event.id), steer) }}
    on.pointermove={}
    on.pointerup={steering.release(:pointer(event.id))}
    on.pointercancel={steering.release(:pointer(event.id))}
    on.contextmenu.prevent={}
  >
    children()
  </button>
}
