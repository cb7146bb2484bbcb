// The cards that come before, between and after climbs.
import ./address { Address }
import ./game
import ./kinds { Kind }
import ./overlays
import ./parents
import ./saves
import ./words

pub view Title() {
  <section class="slip title">
    <h1>"Wet Chick Climbing"</h1>
    <p>
      "You're a hoatzin chick, and you've dropped into the river to dodge a hawk. Claw your way home before dusk."
    </p>
    <ul class="legend">
      <li><span class="swatch teal"></span><span><b>"Teal"</b>" is each branch at rest."</span></li>
      <li>
        <span class="swatch pink"></span>
        <span><b>"Pink"</b>" is where it would sag under you. It rises as you drip dry."</span>
      </li>
      <li>
        <span class="swatch ring"></span><span><b>"A ring"</b>" means that you can cross."</span>
      </li>
      <li>
        <span class="swatch star"></span>
        <span><b>"A starred ring"</b>" depends on your weight."</span>
      </li>
    </ul>
    <div class="choices">
      <button
        class="primary"
        autofocus
        on.click={game.play(saves.bests.next_unclimbed(Address.on_riverbank(1)))}
      >
        "Drop in"
      </button>
      <button on.click={game.play(saves.bests.next_unclimbed(Address.deep(1)))}>"Go deeper"</button>
      <button on.click={overlays.set_picking(true)}>"Thickets"</button>
    </div>
    <small>"Steer with ← and →. Hold ↓ to shake dry."</small>
  </section>
}

pub view Paused() {
  <div class="choices">
    <button class="primary" autofocus on.click={overlays.toggle_map()}>"Carry on"</button>
    <button on.click={game.watch()}>"Show me a way"</button>
  </div>
}

pub view Watching() {
  <p class="slip">
    if game.way == :mixed {
      "This is how your sister did it."
    } else {
      "This is the {game.way.name} way."
    }
  </p>
  <div class="choices">
    if game.attempt.thicket.is_deep() {
      <div class="ways">
        for kind in Kind.all {
          <button aria-pressed={game.way == kind} on.click={game.watch(way: kind)}>
            "{kind.label} way"
          </button>
        }
      </div>
    }
    if game.has_kept_climb {
      <button class="primary" autofocus on.click={game.go_back_to_climb()}>
        "Back to my climb"
      </button>
    } else {
      <button class="primary" autofocus on.click={game.play(game.address)}>"My turn"</button>
    }
  </div>
}

pub view Home() {
  live sisters_ticks = game.attempt.thicket.route.ticks()

  <section class="slip verdict">
    <h2>
      if game.attempt.thicket.is_deep() {
        "Home by the {game.attempt.kind().name} way"
      } else {
        "Home before dusk"
      }
    </h2>
    <q>{parents.verdict(game.attempt)}</q>
    <dl>
      <div><dt>"Your time"</dt><dd>{words.duration(game.attempt.ticks)}</dd></div>
      if saves.bests.ticks(game.address, kind: game.attempt.kind()) is some(best) {
        <div><dt>"Your best"</dt><dd>{words.duration(best)}</dd></div>
      }
      <div><dt>"Your sister's"</dt><dd>{words.duration(@sisters_ticks)}</dd></div>
      <div><dt>"Falls"</dt><dd>"{game.attempt.falls}"</dd></div>
    </dl>
    if game.attempt.sister is not none {
      <p class="result">{words.race_result(game.attempt.ticks, @sisters_ticks)}</p>
    }
    <div class="choices">
      <button class="primary" autofocus on.click={game.play(game.address.next())}>
        "Next thicket"
      </button>
      <button on.click={game.play(game.address)}>"Climb it again"</button>
    </div>
  </section>
}

pub view Benighted() {
  <section class="slip verdict">
    <h2>"Dusk got there first"</h2>
    <q>{parents.verdict(game.attempt)}</q>
    <div class="choices">
      <button class="primary" autofocus on.click={game.play(game.address)}>"Try again"</button>
      <button on.click={game.watch()}>"Show me a way"</button>
    </div>
  </section>
}
