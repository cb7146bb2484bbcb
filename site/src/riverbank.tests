import ./address { Address, Series }
import ./chick { Steer }
import ./course { ThicketNumber }
import ./route { Move, Route }
import ./scout { find_route }
import ./thicket { Thicket }

fn grow(number: ThicketNumber) -> Thicket { Address.on_riverbank(number).grow() }

test "someone who takes a second over every turn can climb each lesson before dusk" {
  thicket = grow(each(1..=7))
  route = find_route(thicket.tangle, 120) else panic("no route")
  expect route.replay(thicket.tangle).is_home and route.ticks() < thicket.dusk / 2
}

test "the first wild thickets all grow, and no two are alike" {
  tangles = List.filled_by(20, index => grow(thickets.first_wild() + index).tangle)
  for tangle in tangles { expect tangles.count(other => other == tangle) == 1 }
}

test "the nest is over the middle of the river, where the chick drops in" {
  expect grow(each(1..=9)).tangle.nest().x == 0
}

test "a newcomer who never shakes gets up the first thicket by turning when each branch ends" {
  holds = [(Steer.right, 360), (Steer.left, 600), (Steer.right, 600), (Steer.left, 480)]
  route = Route { moves: holds.map(((steer, ticks)) => Move { steer, ticks }) }
  expect route.replay(grow(1).tangle).is_home
}

test "wild thickets far down the river have a way home too" {
  set_time_limit(120s)
  for index in 1..=200 {
    number = index * index * index + thickets.lessons.size
    thicket = grow(number)
    expect thicket.tangle == thickets.plan(number).grow()
      and thicket.route.replay(thicket.tangle).is_home
  }
}

test "no lesson or early wild thicket needs the spare" {
  number = each(1..=27)
  expect grow(number).tangle == thickets.plan(number).grow()
}

test "a plan with no way home opens as the spare thicket" {
  rootless = Plan { storeys: [:two_ways] }.grow()
  expect Thicket.from_tangle(rootless) is none
  expect Series.riverbank.thicket_or_spare(rootless).tangle == thickets.spare.grow()
}

// A saved time means something only while its thicket stays the same. These are from before there
// were deep thickets.
test "the first twelve thickets keep their branches, their height, their sister's time and their dusk" {
  measures = List.filled_by(12, index => {
    thicket = grow(index + 1)
    (thicket.tangle.branches.size, thicket.tangle.nest().y, thicket.route.ticks(), thicket.dusk)
  })

  expect measures == [
    (7, 8900, 1596, 8400), (9, 8550, 1799, 9600), (9, 8950, 1792, 9600), (14, 13250, 2619, 12000),
    (15, 13100, 3109, 13200), (14, 14100, 2657, 12000), (23, 23000, 5086, 19200),
    (26, 29049, 5787, 21600), (18, 18178, 3752, 15600), (26, 27036, 5105, 19200),
    (17, 17000, 3192, 13200), (20, 19448, 4209, 16800),
  ]
}
