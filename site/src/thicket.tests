import ./route { Move }
import ./samples { cane, fork, twig }

test "the way through the fork has to shake dry, and only gets home with its last move" {
  thicket = Thicket.from_tangle(fork()) else panic("no route")
  moves = thicket.route.moves
  expect moves.any(move => move.steer == :shake)
  expect not Route { moves: moves[..moves.size - 1] }.leads_home(fork())
}

test "just holding right doesn't get through the fork" {
  expect not Route { moves: [Move { steer: :right, ticks: 5000 }] }.leads_home(fork())
}

test "a tangle with a gap in it is refused" {
  var tangle = fork()
  _ = tangle.branches.remove(each(cane, twig))
  expect Thicket.from_tangle(tangle) is none
}

expect Thicket.from_tangle(Tangle { branches: [] }) is none

test "a route of 12 seconds gets 70 of daylight" { expect daylight_for(12 * 120) == 70 * 120 }

test "a route steers by each move in turn" {
  route = Route { moves: [Move { steer: :left, ticks: 2 }, Move { steer: :shake, ticks: 1 }] }
  expect [0, 1, 2, 3].map(tick => route.steer_at(tick)) == [:left, :left, :shake, :stay]
}
