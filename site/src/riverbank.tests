import ./chick { Steer }
import ./route { Move, Route }
import ./scout { find_route }

test "someone who takes a second over every turn can climb each lesson before dusk" {
  thicket = grow(each(1..=7))
  route = find_route(thicket.tangle, 120) else panic("no route")
  expect route.leads_home(thicket.tangle) and route.ticks() < thicket.dusk / 2
}

test "the first wild thickets all grow, and no two are alike" {
  tangles = List.filled_by(20, index => grow(lesson_count + 1 + index).tangle)
  for tangle in tangles { expect tangles.count(other => other == tangle) == 1 }
}

test "the nest is over the middle of the river, where the chick drops in" {
  expect grow(each(1..=9)).tangle.nest().x == 0
}

test "a newcomer who never shakes gets up the first thicket by turning when each branch ends" {
  holds = [(Steer.right, 360), (Steer.left, 600), (Steer.right, 600), (Steer.left, 480)]
  route = Route { moves: holds.map(((steer, ticks)) => Move { steer, ticks }) }
  expect route.leads_home(grow(1).tangle)
}

test "wild thickets far down the river have a way home too" {
  set_time_limit(120s)
  for index in 1..=200 {
    number = index * index * index + lesson_count
    thicket = grow(number)
    expect thicket.tangle == plan_for(number).grow() and thicket.route.leads_home(thicket.tangle)
  }
}

test "no lesson or early wild thicket needs the spare" {
  number = each(1..=27)
  expect grow(number).tangle == plan_for(number).grow()
}

test "a plan with no way home opens as the spare thicket" {
  rootless = Plan { storeys: [:two_ways] }.grow()
  expect Thicket.from_tangle(rootless) is none
  expect or_spare(rootless).tangle == spare.grow()
}
