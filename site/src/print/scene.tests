// Reads the view that's played in back off the canvas.
import math { tau }
import test_tabs
import ../address { Address, Series }
import ../branch { whole }
import ../chick
import ../point { Point, pixel }
import ../route { Move, Route }
import ../scout
import ../testing/inks { Seen }
import ../testing/playing
import ../testing/viewer { Viewer, tick }

with test_tabs

// The places are worked out by hand from riverbank_storeys.stet, for a chick with 1545 of its 2000
// water.
test "in a mirrored thicket, a chick that's steered up a cane stands on it where it's bent" {
  set_time_limit(120s)
  var viewer = Viewer(4, 1280, 860)
  viewer.hold(:stay, 40)
  expect viewer.ink_at(Spot(-270.0, -180.0)) == :teal
    and viewer.ink_at(Spot(-252.5, -132.5)) == :pink

  // This column is just behind where the chick's feet will be, which is 172 pixels up.
  column = [170.4, 180.4, 192.4, 204.4, 220.4, 232.4].map(y => Spot(-136.6, -y))
  expect column.all(spot => viewer.ink_at(spot) == :paper)
  viewer.hold(:left, 27)
  viewer.hold(:right, 18)
  expect viewer.climb.chick.water == 1545
  expect viewer.ink_at(Spot(-270.0, -180.0)) == :teal
  expect [150.5, 145.5, 139.5, 134.5].map(y => viewer.ink_at(Spot(-256.2, -y)))
    == [:paper, :dark, :dark, :paper]

  // From the bottom, it crosses the cane, the chick's leg and body, a gap and then its crest.
  expect column.map(spot => viewer.ink_at(spot)) == [:dark, :dark, :dark, :dark, :paper, :pink]
}

// Whether a place is well inside the window, and clear of the chick and its drips.
fn can_see(viewer: Viewer, point: Point, margin: F64) -> Bool {
  seen = viewer.in_window(Spot.from_point(point))
  from_feet = Spot.from_point(point.minus(viewer.climb.chick.feet(viewer.climb.thicket.tangle)))
  margin < seen.x < viewer.screen.x - margin
    and margin < seen.y < viewer.screen.y - margin
    and (from_feet.x.abs() > 60.0 + margin or from_feet.y < -90.0 - margin)
}

// Reads three places on each branch's teal and pink, apart from any that a ring or a cross covers.
fn expect_branches(viewer: Viewer) {
  chick = viewer.climb.chick
  branches = viewer.climb.thicket.tangle.branches
  var places = List<(Point, Seen)>()
  for index, branch in branches {
    for along in [2500, 5000, 7500] {
      places.push((branch.teal(along), :teal))
      if along > branch.limit(chick.water) { continue }
      is_bent = chick.grip() is some(grip) and grip.branch == index and along <= grip.along
      places.push((branch.pink(along, chick.water), if is_bent { :dark } else { :pink }))
    }
  }

  marks = branches.map(branch => branch.pink(branch.limit(chick.water), chick.water))
  places.retain(
    ((point, _)) => can_see(viewer, point, 1.0)
      and marks.all(mark => mark.distance(point) > 25 * pixel)
  )
  expect places.size >= 20
  for (point, ink) in places {
    // The inks are dark where they overprint, so that counts as either.
    seen = viewer.ink_at(Spot.from_point(point))
    expect seen == ink or seen == :dark
  }
}

fn expect_rings(viewer: Viewer) {
  tangle = viewer.climb.thicket.tangle
  for index, branch in tangle.branches {
    tip = branch.pink(whole, viewer.climb.chick.water)
    if not can_see(viewer, tip, 15.0) { continue }
    rim = [1.0, 3.0, 5.0, 7.0].map(
      eighths => Spot.from_point(tip) + Spot.polar(eighths * tau / 8.0, 13.0)
    )
    expect rim.all(spot => viewer.ink_at(spot) == :dark)
      == (tangle.way_on(index, viewer.climb.chick.water) is not none)
    points = List.filled_by(
      8,
      eighths => Spot.from_point(tip) + Spot.polar(F64(eighths) * tau / 8.0, 19.0),
    )
    expect points.all(spot => viewer.ink_at(spot) == :dark)
      == (tangle.way_on(index, viewer.climb.chick.water) is not none
        and not tangle.is_steady(index))
  }
}

test "on each branch of the way up, the inks, the rings and the chick are where the rules put them" {
  set_time_limit(300s)

  // These are a lesson on a laptop, a wild thicket that's mirrored and stretched on a phone, and a
  // deep one.
  (series, number, width, height, pixel_ratio) = each(
    (Series.riverbank, 3, 1280, 800, 1.0),
    (Series.riverbank, 12, 390, 700, 3.0),
    (Series.deep, 2, 1280, 800, 1.0),
  )
  var viewer = Viewer(number, width, height, series: series), visited = Set<Int>()
  viewer.tab.click("Map")
  viewer.tab.click("Show me a way")
  while viewer.climb.outcome() == :climbing {
    viewer.pass_frame(none)
    grip = viewer.climb.chick.grip() else continue
    if grip.along < whole * 3 / 4 or visited.has(grip.branch) { continue }
    visited.add(grip.branch)
    viewer.pass_frame(none, pixel_ratio: pixel_ratio)
    expect_branches(viewer)
    expect_rings(viewer)
    viewer.expect_chick_at(viewer.climb.chick.feet(viewer.climb.thicket.tangle))
  }

  expect visited.size >= 6
}

// Reads across the first cane in two places beyond `chick`, who's on it. Only the middle is dark.
fn is_first_cane_bent_by(viewer: Viewer, chick: Chick) -> Bool {
  grip = chick.grip() else return false
  grip.branch == 1 and [8000, 9000].all(along => {
    bent =
      Spot.from_point(viewer.climb.thicket.tangle.branches[1].bent(along, grip.along, chick.water))
    [-9.0, 0.0, 9.0].map(y => viewer.ink_at(bent + Spot(0.0, y)) == :dark) == [false, true, false]
  })
}

test "she stands on the root at 1.5 s, and at 5.5 s bends the first cane as a showing does" {
  set_time_limit(120s)
  var race = Viewer(1, 1280, 800, is_race: true)
  tangle = copy race.climb.thicket.tangle
  race.hold(:stay, 30)
  race.hold(:left, 1)
  race.hold(:stay, 14)
  expect race.sister().grip()?.branch == 0
  expect race.has_sister_at(Spot.from_point(race.sister().feet(tangle)))
  race.hold(:stay, 40)
  expect race.climb.ticks == 660
  expect race.has_sister_at(Spot.from_point(race.sister().feet(tangle)))
  expect_rings(race)
  expect is_first_cane_bent_by(race, race.sister())
  race.tab.close()

  var showing = Viewer(1, 1280, 800)
  showing.tab.click("Map")
  showing.tab.click("Show me a way")
  while showing.climb.ticks < 660 - 18 { showing.pass_frame(none) }
  showing.pass_frame(none, pixel_ratio: 1.0)
  expect is_first_cane_bent_by(showing, race.sister())
}

test "on a cane that they share, the player is on the pink and she rides on that same wood" {
  set_time_limit(120s)
  var race = Viewer(1, 1280, 860, is_race: true)
  race.hold(:stay, 30)
  race.hold(:right, 27)
  race.hold(:left, 20)
  (chick, cane) = (race.climb.chick, race.climb.thicket.tangle.branches[1])
  (some(own), some(hers)) = (chick.grip(), race.sister().grip()) else panic("both are perched")
  expect own.branch == 1 and hers.branch == 1 and hers.along < own.along
  expect race.sister().water < chick.water
  race.expect_chick_at(cane.pink(own.along, chick.water))
  expect race.has_sister_at(Spot.from_point(cane.pink(hers.along, chick.water)))
  between = Spot.from_point(cane.pink((hers.along + own.along) / 2, chick.water))
  expect [-11.0, 0.0, 11.0].map(y => race.ink_at(between + Spot(0.0, y)) == :dark)
    == [false, true, false]
}

test "her down is dark up to the level of the water in it" {
  set_time_limit(120s)
  var race = Viewer(1, 1280, 1400, is_race: true)
  race.hold(:stay, 30)
  race.hold(:left, 1)
  for (frames, is_wet) in [(14, true), (86, false)] {
    race.hold(:stay, frames)
    flank = [-16.0, -13.0, -10.0].map(x => race.ink_on_sister(race.sisters_feet(), Spot(x, -28.0)))
    expect flank.all(ink => (ink == :dark) == is_wet)
  }
}

// Checks that each chick that has finished its swing is on the wood, and the player's on its pink.
fn expect_feet_on_wood(brood: Brood, tangle: Tangle) {
  (some(sister), some(feet)) = (brood.sister, brood.sisters_feet(tangle)) else panic("no sister")
  if sister.chick.grip() is some(grip) and sister.motion.settled() == 1.0 {
    expect (feet - brood.wood_at(tangle, grip.branch, grip.along)).length() < 0.01
  }

  Bird { chick, motion } = brood.player
  if chick.grip() is some(grip) and motion.settled() == 1.0 {
    for along in [grip.along / 2, grip.along] {
      pink = Spot.from_point(tangle.branches[grip.branch].pink(along, chick.water))
      expect (pink - brood.wood_at(tangle, grip.branch, along)).length() < 0.01
    }
  }
}

test "however near behind or ahead the player is, both stand on the wood, and she moves smoothly" {
  set_time_limit(120s)
  thicket = each(Address.on_riverbank(1), Address.on_riverbank(3), Address.deep(1)).grow()
  tangle = thicket.tangle
  (hesitation, delay) = each((0, 0), (0, 100), (30, 0), (30, 40), (30, 150))
  var moves = (scout.find_route(tangle, hesitation) else panic("no route")).moves
  moves.insert(1, Move { steer: :stay, ticks: delay })
  route = Route { moves }
  var race = Climb(thicket, is_race: true), scene = Scene(), shared_ticks = 0
  while not race.is_at_rest() {
    before = copy scene.brood(race)
    tick(edit race, edit scene, route.steer_at(race.ticks))
    scene.motion.advance(tick_time)
    scene.sisters_motion.advance(tick_time)
    brood = scene.brood(race)
    expect_feet_on_wood(brood, tangle)
    if race.chick.grip() is some(grip) and race.sister?.chick.grip()?.branch == grip.branch {
      shared_ticks += 1
    }

    // A soaking drops a cane all at once, as it does under a chick that's alone.
    if [0, 1].any(it => brood.birds()[it].chick.water > before.birds()[it].chick.water) { continue }
    feet = [before, brood].filter_map(it => it.sisters_feet(tangle))
    expect (feet[1] - feet[0]).length() < 20.0
  }

  expect shared_ticks > 100
}

// Looks for both loops of the sister's bow, on the left of the middle. They bob by two pixels.
fn has_bow_in_river(viewer: Viewer) -> Bool {
  [-54.0, -51.0, -48.0].any(
    y => viewer.ink_at(Spot(-62.0, y)) == :teal and viewer.ink_at(Spot(-31.0, y - 7.0)) == :teal
  )
}

test "she waits beside the player in the river, but only in a race" {
  set_time_limit(120s)
  (number, is_race) = each((1, false), (1, true), (2, false))
  var viewer = Viewer(number, 1280, 860, is_race: is_race)
  viewer.hold(:stay, 40)
  expect has_bow_in_river(viewer) == is_race
  if is_race {
    viewer.hold(:stay, 200)
    expect has_bow_in_river(viewer) and playing.clock(viewer.tab) == "Dusk in 1:10"
  }
}

test "if the player is home first, she climbs on behind the card and takes her seat" {
  set_time_limit(120s)
  var viewer = Viewer(1, 1280, 800, is_race: true)
  viewer.follow(scout.find_route(viewer.climb.thicket.tangle, 0) else panic("no route"))
  expect viewer.tab.is_visible("You won by 1.3 s.") and viewer.sister().place != :nest
  viewer.let_sister_finish()
  viewer.settle(:nest, 1280, 800)
  expect viewer.has_sister_at(Spot.from_point(viewer.climb.thicket.tangle.nest()) - Spot(31.0, 0.0))
}
