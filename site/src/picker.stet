// The lists of thickets. Each series has every lesson, and the wild ones as far as the player has
// got.
import widgets/dialog
import ./address { Address }
import ./course { ThicketNumber }
import ./deeps
import ./game
import ./kinds { Kind }
import ./riverbank
import ./words

pub view Picker() {
  live last = game.bests.next_unclimbed(riverbank.thickets.first_wild())
  live last_deep = game.deep_bests.next_unclimbed(deeps.thickets.first_wild())

  <dialog.Dialog class="slip picker" aria-label="Thickets" on.close={game.set_picking(false)}>
    <h2>"Pick a thicket"</h2>
    <div class="series">
      <ol class="riverbank">
        for number in 1..=@last { <li><Choice number={number}/></li> }
      </ol>
      <h3>"Deep thickets"</h3>
      <ol class="deep">
        for number in 1..=@last_deep { <li><DeepChoice number={number}/></li> }
      </ol>
    </div>
    <button class="primary" on.click={game.set_picking(false)}>"Close"</button>
  </dialog.Dialog>
}

view Choice(number: ThicketNumber) {
  <button on.click={game.play(Address.on_riverbank(number))}>
    <span>{Address.on_riverbank(number).title()}</span>
    if game.bests.best_ticks.get(number) is some(ticks) { <small>{words.duration(ticks)}</small> }
  </button>
}

view DeepChoice(number: ThicketNumber) {
  <button on.click={game.play(Address.deep(number))}>
    <span>{Address.deep(number).title()}</span>
    for kind in Kind.all {
      best = game.deep_bests.best_ticks.get((number, kind))
      <small>
        "{kind.label} " <data>{best.map(ticks => words.duration(ticks)) else "–"}</data>
      </small>
    }
  </button>
}
