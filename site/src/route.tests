import ./chick { Steer, start }
import ./testing/climbing { thicket_of }
import ./testing/samples { fork }

test "a route steers by each move in turn" {
  route = Route { moves: [Move { steer: :left, ticks: 2 }, Move { steer: :shake, ticks: 1 }] }
  expect [0, 1, 2, 3].map(tick => route.steer_at(tick)) == [:left, :left, :shake, :stay]
}

test "the way through the fork has to shake dry, and only gets home with its last move" {
  moves = thicket_of(fork()).route.moves
  expect moves.any(move => move.steer == :shake)
  expect not Route { moves: moves[..moves.size - 1] }.replay(fork()).is_home
}

test "a route that goes on after it's home was home early" {
  moves = thicket_of(fork()).route.moves
  exact = Route { moves }.replay(fork())
  expect exact.is_home and not exact.was_home_early
  lingering = Route { moves: moves + [Move { steer: :stay, ticks: 1 }] }
  expect lingering.replay(fork()).was_home_early
}

test "just holding right doesn't get through the fork" {
  expect not Route { moves: [Move { steer: :right, ticks: 5000 }] }.replay(fork()).is_home
}

test "a route that gets home after a fall doesn't count as a way of its kind" {
  route = thicket_of(fork()).route
  var chick = start, blunder = List<Move>()
  for steer in [Steer.right, Steer.left] {
    while if steer == :right { chick.place is not :air(_, _, _) } else { chick != start } {
      chick = chick.step(fork(), steer)
      blunder.push(Move { steer, ticks: 1 })
    }
  }

  after_fall = Route { moves: blunder + route.moves }
  expect route.replay(fork()).is_home_without_fall(:mixed) and after_fall.replay(fork()).is_home
  expect not after_fall.replay(fork()).is_home_without_fall(:mixed)
}
