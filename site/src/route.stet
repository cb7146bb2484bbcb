// A route is a list of things to do with the controls.
import ./chick { Chick, Steer, start }
import ./kinds { Kind, Slate }
import ./tangle { Tangle }

pub data Move { steer: Steer, ticks: Size }

pub data Route { moves: List<Move> }

pub fn Route.ticks(self) -> Int { @moves.sum(move => move.ticks) }

// Once a route is over, it leaves the controls alone.
pub fn Route.steer_at(self, tick: Int) -> Steer {
  var end = 0
  for move in @moves {
    end += move.ticks
    if tick < end { return move.steer }
  }

  :stay
}

// Plays the route from the middle of the river, by the same steps as a player's.
pub fn Route.leads_home(self, tangle: Tangle) -> Bool {
  var chick = start
  for tick in 0..@ticks() { chick = chick.step(tangle, @steer_at(tick)) }
  chick.place == :nest
}

// A chick that has followed the route from the middle of the river for this many ticks.
pub spec fn Route.chick_after(self, tangle: Tangle, ticks: Int) -> Chick {
  if ticks <= 0 { return start }
  @chick_after(tangle, ticks - 1).step(tangle, @steer_at(ticks - 1))
}

// Whether it gets home on its very last tick, so that its length can be given as the sister's time.
pub fn Route.ends_on_arrival(self, tangle: Tangle) -> Bool {
  claim if result {
    every tick in 0..=@ticks() {
      (@chick_after(tangle, tick).place == :nest) == (tick == @ticks())
    }
  }

  var chick = start, was_early = false
  for tick in 0..@ticks() {
    invariant chick == @chick_after(tangle, tick)
    invariant was_early or every earlier in 0..tick { @chick_after(tangle, earlier).place != :nest }

    was_early = was_early or chick.place == :nest
    chick = chick.step(tangle, @steer_at(tick))
  }

  chick.place == :nest and not was_early
}

// Whether the route, played in the same way, gets home with no fall by a climb of this kind.
pub fn Route.is_way_home(self, tangle: Tangle, kind: Kind) -> Bool {
  var chick = start, slate = Slate {}, has_fallen = false
  for tick in 0..@ticks() {
    chick = chick.step(tangle, @steer_at(tick))
    slate = slate.after(tangle, chick)
    has_fallen = has_fallen or chick.place is :air(_, _, _)
  }

  chick.place == :nest and slate.kind() == kind and not has_fallen
}
