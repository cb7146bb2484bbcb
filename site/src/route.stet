// A route is a list of things to do with the controls.
import ./chick { Chick, Steer, start }
import ./kinds { Kind, Slate }
import ./tangle { Tangle }

pub data Move { steer: Steer, ticks: Size }

pub data Route { moves: List<Move> }

pub fn Route.ticks(self) -> Int { @moves.sum(move => move.ticks) }

// Once a route is over, it leaves the controls alone.
pub fn Route.steer_at(self, tick: Int) -> Steer {
  var end = 0
  for move in @moves {
    end += move.ticks
    if tick < end { return move.steer }
  }

  :stay
}

// A chick that has followed the route from the middle of the river for this many ticks.
pub spec fn Route.chick_after(self, tangle: Tangle, ticks: Int) -> Chick {
  if ticks <= 0 { return start }
  @chick_after(tangle, ticks - 1).step(tangle, @steer_at(ticks - 1))
}

// The sister's route has to do this, so that its length can be given as her time.
pub spec fn Route.gets_home_on_last_tick(self, tangle: Tangle) -> Bool {
  every tick in 0..=@ticks() {
    (@chick_after(tangle, tick).place == :nest) == (tick == @ticks())
  }
}

// What came of following a route to its end.
pub data Replay { is_home: Bool, was_home_early: Bool, has_fallen: Bool, kind: Kind }

// Plays the route from the middle of the river, by the same steps as a player's.
pub fn Route.replay(self, tangle: Tangle) -> Replay {
  claim if result.is_home and not result.was_home_early { @gets_home_on_last_tick(tangle) }

  var chick = start, slate = Slate {}, was_home_early = false, has_fallen = false
  for tick in 0..@ticks() {
    invariant chick == @chick_after(tangle, tick)
    invariant was_home_early
      or every earlier in 0..tick { @chick_after(tangle, earlier).place != :nest }

    was_home_early = was_home_early or chick.place == :nest
    chick = chick.step(tangle, @steer_at(tick))
    slate = slate.after(tangle, chick)
    has_fallen = has_fallen or chick.place is :air(_, _, _)
  }

  Replay { is_home: chick.place == :nest, was_home_early, has_fallen, kind: slate.kind() }
}

// Each way up a deep thicket has to be, as its own kind of climb.
pub fn Replay.is_home_without_fall(self, kind: Kind) -> Bool {
  @is_home and not @has_fallen and @kind == kind
}
