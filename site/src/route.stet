// A route is a list of things to do with the controls.
import ./chick { Chick, Steer, start }
import ./kinds { Kind, Slate }
import ./tangle { Tangle }

pub data Move { steer: Steer, ticks: Size }

pub data Route { moves: List<Move> }

pub fn Route.ticks(self) -> Int { @moves.sum(move => move.ticks) }

// Once a route is over, it leaves the controls alone.
pub fn Route.steer_at(self, tick: Int) -> Steer {
  var end = 0
  for move in @moves {
    end += move.ticks
    if tick < end { return move.steer }
  }

  :stay
}

// Plays the route from the middle of the river, by the same steps as a player's.
pub fn Route.leads_home(self, tangle: Tangle) -> Bool {
  var chick = start
  for tick in 0..@ticks() { chick = chick.step(tangle, @steer_at(tick)) }
  chick.place == :nest
}

// Whether the route, played in the same way, gets home with no fall by a climb of this kind.
pub fn Route.is_way_home(self, tangle: Tangle, kind: Kind) -> Bool {
  var chick = start, slate = Slate {}, has_fallen = false
  for tick in 0..@ticks() {
    chick = chick.step(tangle, @steer_at(tick))
    slate = slate.after(tangle, chick)
    has_fallen = has_fallen or chick.place is :air(_, _, _)
  }

  chick.place == :nest and slate.kind() == kind and not has_fallen
}
