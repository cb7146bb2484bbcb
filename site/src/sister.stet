// The sister in a race. She moves by the same rules as the player's chick, and only her route
// steers her.
import ./chick { Chick, start }
import ./promises
import ./thicket { Thicket }

// `ticks` is how long she has been climbing, and stops when she's home.
pub type Sister { pub readonly chick: Chick = start, pub readonly ticks: Size = 0 }

pub fn Sister.new() -> Sister { Sister {} }

pub fn Sister.is_home(self) -> Bool { @chick.place == :nest }

// She's just where her route leaves a chick after this long, and she's home exactly when the time
// that the closing card gives for her is up.
pub spec fn Sister.keeps_to_route(self, thicket: Thicket) -> Bool {
  @ticks <= thicket.route.ticks()
    and @chick == thicket.route.chick_after(thicket.tangle, @ticks)
    and @is_home() == (@ticks == thicket.route.ticks())
    and promises.is_borne(thicket.tangle, @chick)
}

pub fn Sister.tick(edit self, thicket: Thicket) {
  proved require @keeps_to_route(thicket)
  claim @keeps_to_route(thicket) and @ticks == min(old @ticks + 1, thicket.route.ticks())

  if @is_home() { return }
  @chick = @chick.step(thicket.tangle, thicket.route.steer_at(@ticks))
  @ticks += 1
}
