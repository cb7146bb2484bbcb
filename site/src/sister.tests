// Races the sister by the rules alone.
import random
import ./address { Address }
import ./branch { sodden }
import ./chick { Steer }
import ./climb { Climb }
import ./scout
import ./testing/climbing { afloat, steer_for }
import ./words

fn sister_in(race: Climb) -> Sister { race.sister else panic("this isn't a race") }

test "she waits in the middle of the river until the first stroke, and starts with it" {
  var race = Climb(Address.on_riverbank(1).grow(), is_race: true)

  // Neither steering in the air nor shaking is a stroke.
  _ = steer_for(edit race, :right, 20)
  _ = steer_for(edit race, :shake, 2400)
  expect (race.ticks, sister_in(race).chick) == (0, start)
  _ = steer_for(edit race, :left, 1)
  expect sister_in(race).chick == Chick { place: :river(1), water: sodden }
}

test "in thicket 1 she's on the root at 1.5 s, on the first cane at 5.5 s, and home at 13.3 s" {
  var race = afloat(Address.on_riverbank(1).grow(), is_race: true)
  _ = steer_for(edit race, :left, 1)
  _ = steer_for(edit race, :stay, 179)
  expect sister_in(race).chick.grip()?.branch == 0
  _ = steer_for(edit race, :stay, 480)
  expect sister_in(race).chick.grip()?.branch == 1
  while not sister_in(race).is_home() { expect race.tick(:stay) is none }
  expect words.duration(race.ticks) == "13.3 s" and race.outcome() == :climbing
}

test "in Deep 1 she doesn't wait for a fall off the first twig, and is home at 23.7 s" {
  var race = afloat(Address.deep(1).grow(), is_race: true)
  _ = steer_for(edit race, :left, 420)
  _ = steer_for(edit race, :right, 360)
  expect race.falls == 1 and sister_in(race).chick.feet(race.thicket.tangle).x > 0
  while not sister_in(race).is_home() { _ = race.tick(:stay) }
  expect words.duration(race.ticks) == "23.7 s"
}

test "whatever the player does, she climbs as in a showing, and the player climbs as if alone" {
  address = Address { series: each(:riverbank, :deep), number: each(1..=9) }
  var race = afloat(address.grow(), is_race: true), rng = random.new(address.number)
  var alone = afloat(race.thicket), showing = afloat(race.thicket), steer = Steer.left
  while race.outcome() == :climbing {
    expect race.tick(steer) == alone.tick(steer)
    _ = showing.tick(showing.guided_steer())
    expect race.chick == alone.chick and sister_in(race).chick == showing.chick
    expect sister_in(race).is_home() == (race.ticks >= race.thicket.route.ticks())
    if rng.below(150) == 0 { steer = Steer.all[rng.below(4)] }
  }

  expect alone.sister is none and showing.sister is none
}

test "if the player is home first, she finishes in her own time, and the clock stays stopped" {
  var race = afloat(Address.on_riverbank(1).grow(), is_race: true)
  quick = scout.find_route(race.thicket.tangle, 0) else panic("no route")
  for move in quick.moves { _ = steer_for(edit race, move.steer, move.ticks) }
  expect race.outcome() == :home
  for _ in quick.ticks()..race.thicket.route.ticks() {
    expect not sister_in(race).is_home() and not race.is_at_rest()
    expect race.tick(:left) is none
  }

  expect sister_in(race).is_home() and race.is_at_rest() and race.ticks == quick.ticks()
}
