import browser
import ./controls { steer_for_key }
import ./game

fn press_key(event: KeyEvent) {
  if event.ctrl or event.alt or event.meta { return }
  steer = steer_for_key(event.code) else return
  event.prevent_default()
  game.hold(:key(event.code), steer)
}

view Page() {
  <main on.keydown={press_key(event)} on.keyup={game.release(:key(event.code))}>
    <canvas role="img" aria-label="The thicket" on.mount={await game.run(element)}></canvas>
  </main>
}
