// The list of thickets: every lesson, and the wild ones as far as the player has got.
import widgets/dialog
import ./game
import ./riverbank { ThicketNumber, lesson_count }
import ./words

pub view Picker() {
  live last = game.bests.next_unclimbed(lesson_count + 1)

  <dialog.Dialog class="slip picker" aria-label="Thickets" on.close={game.set_picking(false)}>
    <h2>"Pick a thicket"</h2>
    <ol>
      for number in 1..=@last { <li><Choice number={number}/></li> }
    </ol>
    <button class="primary" on.click={game.set_picking(false)}>"Close"</button>
  </dialog.Dialog>
}

view Choice(number: ThicketNumber) {
  <button on.click={game.play(number)}>
    <span>"{number}. {riverbank.name(number)}"</span>
    if game.bests.best_ticks.get(number) is some(ticks) { <small>{words.duration(ticks)}</small> }
  </button>
}
