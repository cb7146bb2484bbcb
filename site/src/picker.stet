// The lists of thickets. Each series has every lesson, and the wild ones as far as the player has
// got.
import widgets/dialog
import ./address { Address, Series }
import ./course { ThicketNumber }
import ./game
import ./kinds { Kind }
import ./overlays
import ./saves
import ./words

fn last_listed(series: Series) -> ThicketNumber {
  saves.bests.next_unclimbed(Address { series, number: series.course().first_wild() }).number
}

pub view Picker() {
  live last = last_listed(:riverbank)
  live last_deep = last_listed(:deep)

  <dialog.Dialog class="slip picker" aria-label="Thickets" on.close={overlays.set_picking(false)}>
    <h2>"Pick a thicket"</h2>
    <div class="series">
      <ol class="riverbank">
        for number in 1..=@last { <li><Choice thicket={Address.on_riverbank(number)}/></li> }
      </ol>
      <h3>"Deep thickets"</h3>
      <ol class="deep">
        for number in 1..=@last_deep { <li><DeepChoice thicket={Address.deep(number)}/></li> }
      </ol>
    </div>
    <button class="primary" on.click={overlays.set_picking(false)}>"Close"</button>
  </dialog.Dialog>
}

view Choice(thicket: Address) {
  <button on.click={game.play(thicket)}>
    <span>{thicket.title()}</span>
    if saves.bests.ticks(thicket) is some(ticks) { <small>{words.duration(ticks)}</small> }
  </button>
}

view DeepChoice(thicket: Address) {
  <button on.click={game.play(thicket)}>
    <span>{thicket.title()}</span>
    for kind in Kind.all {
      best = saves.bests.ticks(thicket, kind: kind)
      <small>
        "{kind.label} " <data>{best.map(ticks => words.duration(ticks)) else "–"}</data>
      </small>
    }
  </button>
}
