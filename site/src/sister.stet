// The sister in a race. She moves by the same rules as the player's chick, and only her route
// steers her.
import ./chick { Chick, start }
import ./thicket { Thicket }

// `ticks` is how long she has been climbing, and stops when she's home.
pub type Sister { pub readonly chick: Chick = start, pub readonly ticks: Size = 0 }

pub fn Sister.new() -> Sister { Sister {} }

pub fn Sister.is_home(self) -> Bool { @chick.place == :nest }

pub fn Sister.tick(edit self, thicket: Thicket) {
  if @is_home() { return }
  @chick = @chick.step(thicket.tangle, thicket.route.steer_at(@ticks))
  @ticks += 1
}
