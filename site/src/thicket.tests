import ./plan { Plan }
import ./testing/samples { cane, fork, twig }

test "a tangle with a gap in it is refused" {
  var tangle = fork()
  _ = tangle.branches.remove(each(cane, twig))
  expect Thicket.from_tangle(tangle) is none
}

expect Thicket.from_tangle(Tangle { branches: [] }) is none

test "a route of 12 seconds gets 70 of daylight" { expect daylight_for(12 * 120) == 70 * 120 }

// The twigs keep a chick dry, and the leaf's cane needs it heavy.
fn two_ways_up() -> Tangle { Plan { storeys: [:both_banks, :second_bath] }.grow() }

test "a search finds the kind of way that it's asked for, which is of no other kind" {
  kind = each(Kind.wet, Kind.dry)
  route = scout.find_route(two_ways_up(), hesitation, kind: kind) else panic("no route")
  expect Kind.all.filter(other => route.replay(two_ways_up()).is_home_without_fall(other)) == [kind]
}

test "there's no wet way over a twig, and no dry way under a leaf" {
  expect scout.find_route(fork(), hesitation, kind: each(Kind.wet, Kind.dry)) is none
}

test "a tangle isn't deep if it lacks a way, or if mixing them saves no time" {
  tangle = each(fork(), two_ways_up())
  expect Thicket.from_tangle(tangle)?.is_deep() == false
  expect Thicket.deep_from_tangle(tangle) is none
}
