import ./chick { Steer, start }
import ./plan { Plan }
import ./route { Move }
import ./testing/climbing { thicket_of }
import ./testing/samples { cane, fork, twig }

test "the way through the fork has to shake dry, and only gets home with its last move" {
  moves = thicket_of(fork()).route.moves
  expect moves.any(move => move.steer == :shake)
  expect not Route { moves: moves[..moves.size - 1] }.leads_home(fork())
}

test "a route that goes on after it's home doesn't end on arrival" {
  moves = thicket_of(fork()).route.moves
  expect Route { moves }.ends_on_arrival(fork())
  expect not Route { moves: moves + [Move { steer: :stay, ticks: 1 }] }.ends_on_arrival(fork())
}

test "just holding right doesn't get through the fork" {
  expect not Route { moves: [Move { steer: :right, ticks: 5000 }] }.leads_home(fork())
}

test "a tangle with a gap in it is refused" {
  var tangle = fork()
  _ = tangle.branches.remove(each(cane, twig))
  expect Thicket.from_tangle(tangle) is none
}

expect Thicket.from_tangle(Tangle { branches: [] }) is none

test "a route of 12 seconds gets 70 of daylight" { expect daylight_for(12 * 120) == 70 * 120 }

test "a route steers by each move in turn" {
  route = Route { moves: [Move { steer: :left, ticks: 2 }, Move { steer: :shake, ticks: 1 }] }
  expect [0, 1, 2, 3].map(tick => route.steer_at(tick)) == [:left, :left, :shake, :stay]
}

// The twigs keep a chick dry, and the leaf's cane needs it heavy.
fn two_ways_up() -> Tangle { Plan { storeys: [:both_banks, :second_bath] }.grow() }

test "a search finds the kind of way that it's asked for, which is of no other kind" {
  kind = each(Kind.wet, Kind.dry)
  route = scout.find_route(two_ways_up(), hesitation, kind: kind) else panic("no route")
  expect Kind.all.filter(other => route.is_way_home(two_ways_up(), other)) == [kind]
}

test "there's no wet way over a twig, and no dry way under a leaf" {
  expect scout.find_route(fork(), hesitation, kind: each(Kind.wet, Kind.dry)) is none
}

test "a route that gets home after a fall isn't a way home" {
  route = scout.find_route(fork(), hesitation) else panic("no route")
  var chick = start, blunder = List<Move>()
  for steer in [Steer.right, Steer.left] {
    while if steer == :right { chick.place is not :air(_, _, _) } else { chick != start } {
      chick = chick.step(fork(), steer)
      blunder.push(Move { steer, ticks: 1 })
    }
  }

  after_fall = Route { moves: blunder + route.moves }
  expect route.is_way_home(fork(), :mixed) and after_fall.leads_home(fork())
  expect not after_fall.is_way_home(fork(), :mixed)
}

test "a tangle isn't deep if it lacks a way, or if mixing them saves no time" {
  tangle = each(fork(), two_ways_up())
  expect Thicket.from_tangle(tangle)?.is_deep() == false
  expect Thicket.deep_from_tangle(tangle) is none
}
