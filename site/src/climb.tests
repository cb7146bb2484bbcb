import random { Rng }
import ./address { Address }
import ./course { ThicketNumber }
import ./testing/climbing { afloat, steer_for, swim_to_start, thicket_of }
import ./testing/samples { fork }

fn follow_route(edit climb: Climb) {
  for move in copy climb.thicket.route.moves { _ = steer_for(edit climb, move.steer, move.ticks) }
}

test "the drop from the nest isn't a fall, and the clock waits for the first stroke" {
  var climb = Climb(Address.on_riverbank(1).grow())
  expect steer_for(edit climb, :right, 20).is_empty()
  expect steer_for(edit climb, :shake, 1000) == [:splashed]
  expect (climb.chick, climb.ticks, climb.falls) == (start, 0, 0)
  _ = steer_for(edit climb, :left, 1)
  _ = steer_for(edit climb, :stay, 119)
  expect climb.ticks == 120
}

test "a guided climb gets home in exactly its route's time, without a fall" {
  var climb = Climb(Address.on_riverbank(each(1..=9)).grow())
  while climb.outcome() == :climbing { _ = climb.tick(climb.guided_steer()) }
  expect (climb.outcome(), climb.ticks, climb.falls) == (:home, climb.thicket.route.ticks(), 0)
}

test "the way up that's shown gets home in any thicket, however far down the river" (
  number: ThicketNumber,
) {
  set_time_limit(120s)
  var climb = Climb(Address.on_riverbank(number).grow())
  for _ in 0..climb.thicket.dusk { _ = climb.tick(climb.guided_steer()) }
  expect (climb.outcome(), climb.ticks, climb.falls) == (:home, climb.thicket.route.ticks(), 0)
}

test "dusk ends a climb, once" {
  var climb = Climb(Address.on_riverbank(1).grow())
  expect steer_for(edit climb, :left, 20_000) == [:splashed, :dusk_fell]
  expect climb.outcome() == :benighted and climb.seconds_to_dusk() == 0
}

test "after a wrong turn and a fall, the route still gets home" {
  var climb = afloat(thicket_of(fork()))
  expect steer_for(edit climb, :right, 1200)
    == [:grabbed, :grabbed, :doused, :grabbed, :teetered, :slipped, :splashed]
  swim_to_start(edit climb)
  follow_route(edit climb)
  expect (climb.outcome(), climb.falls) == (:home, 1)
}

test "the route gets home when only a third of the daylight is left" {
  var climb = afloat(Address.on_riverbank(1).grow())
  _ = steer_for(edit climb, :left, 1)
  swim_to_start(edit climb)
  _ = steer_for(edit climb, :stay, 5598)
  expect (climb.ticks, climb.thicket.dusk) == (5600, 8400)
  climb.follow_route()
  expect climb.outcome() == :home
}

test "after a leaf and a swim, each way up a deep thicket gets home as its own kind of climb" {
  var climb = afloat(Address.deep(1).grow())
  expect steer_for(edit climb, :right, 220) == [:grabbed, :doused]
  swim_to_start(edit climb)
  kind = Kind.all[each(0..3)]
  climb.follow_way(kind)
  expect (climb.outcome(), climb.kind(), climb.falls) == (:home, kind, 0)
}

// Follows some of the route, and then mashes the keys.
fn blunder(thicket: Thicket, edit rng: Rng) -> Chick {
  var chick = start
  for tick in 0..rng.below(thicket.route.ticks()) {
    chick = chick.step(thicket.tangle, thicket.route.steer_at(tick))
  }

  for _ in 0..rng.below(8) {
    steer = Steer.all[rng.below(4)]
    for _ in 0..rng.below(500) { chick = chick.step(thicket.tangle, steer) }
  }

  chick
}

test "nowhere is a trap, since heading for each tip ends in the nest or back at the start" {
  number = each(1..=12)
  thicket = Address.on_riverbank(number).grow()
  tangle = thicket.tangle
  var rng = random.new(number)
  for _ in 0..60 {
    var chick = blunder(thicket, edit rng)
    for _ in 0..20_000 {
      if chick == start or chick.place == :nest { break }
      heading = chick.grip().map(grip => tangle.branches[grip.branch].heading())
      chick =
        chick.step(tangle, if (heading else -chick.feet(tangle).x) > 0 { :right } else { :left })
    }

    expect chick == start or chick.place == :nest
  }
}
