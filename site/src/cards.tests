// Checks that the cards' buttons can be reached, and that a closing card and the family that it
// speaks for are both in sight.
import random
import test_tabs { css, wait }
import ./address { Series }
import ./chick { Steer }
import ./point { Point }
import ./print/spot { Spot }
import ./route { Move, Route }
import ./testing/boxes { expect_to_fit, window_box }
import ./testing/pilot { Pilot }
import ./testing/playing
import ./testing/viewer { Viewer }

with test_tabs

// These are the corners of a square round a face, or round the nest.
fn corners(viewer: Viewer, center: Spot, half: F64) -> List<Spot> {
  [-half, half].map(offset => viewer.in_window(center + Spot(offset, offset)))
}

// The places are worked out by hand from family.stet and nestling.stet. Reading the back of each
// parent's head shows that the print is where this test takes it to be.
fn expect_family_in_sight(viewer: Viewer) {
  tangle = viewer.climb.thicket.tangle
  branch = tangle.branches[tangle.nest_branch()]
  facing = -F64(branch.heading())
  for along in [9600, 7400] {
    head = Spot.from_point(branch.teal(along)) + Spot(24.0 * facing, -114.0)
    expect viewer.ink_at(head + Spot(-8.5 * facing, 7.0)) == :dark
    expect viewer.is_uncovered(corners(viewer, head, 25.0))
  }

  // This takes in the chick too, if it's home. It's big enough to see.
  nest = corners(viewer, Spot.from_point(tangle.nest()) + Spot(0.0, -36.0), 66.0)
  expect viewer.is_uncovered(nest) and nest[1].x - nest[0].x > 50.0
}

fn expect_card_in_sight(viewer: Viewer, width: Int, height: Int) {
  tab = viewer.tab
  (card, bar) = (tab.bounding_box(css(".verdict")), tab.bounding_box(css("header")))
  expect_to_fit([card], window_box(width, height))
  expect card.y >= bar.y + bar.height
  expect_to_fit(tab.bounding_boxes(css(".verdict :is(h2, q, dt, dd, p, button)")), card)
}

fn expect_ending_in_sight(edit viewer: Viewer, width: Int, height: Int) {
  viewer.settle(:nest, width, height)
  expect_family_in_sight(viewer)
  expect_card_in_sight(viewer, width, height)
}

// Each hold is in tenths of a second.
fn play(edit viewer: Viewer, holds: [(Steer, Int)]) {
  for (steer, frames) in holds { viewer.hold(steer, frames) }
}

fn at_dusk() -> Viewer {
  var viewer = Viewer(1, 568, 320)
  play(edit viewer, [(:stay, 30), (:left, 2), (:stay, 2)])
  viewer.tab.resize(568, 320, pixel_ratio: 0.25)
  wait(70s)
  expect viewer.tab.is_visible("Dusk got there first")
  viewer
}

test "on a small phone held sideways, the homecoming shows beside its card" {
  set_time_limit(120s)
  var viewer = Viewer(1, 568, 320)
  play(edit viewer, [
    (:stay, 30), (:right, 27), (:left, 45), (:shake, 25), (:right, 30), (:left, 30),
  ])
  expect viewer.tab.count(css(".verdict :is(q, dd, button)")) == 1 + 4 + 2
  expect_ending_in_sight(edit viewer, 568, 320)
}

test "on a small phone held sideways, the parents show beside the card at dusk" {
  set_time_limit(120s)
  var viewer = at_dusk()
  expect_ending_in_sight(edit viewer, 568, 320)
}

// This thicket is mirrored and has the longest name, and this climb earns the longest verdict.
fn home_with_most_words() -> Viewer {
  var viewer = Viewer(2, 568, 320)
  play(edit viewer, [
    (:stay, 30), (:right, 13), (:shake, 45), (:right, 12), (:left, 21), (:right, 8),
  ])
  play(edit viewer, [(:left, 22), (:shake, 31), (:right, 18), (:left, 12), (:right, 9)])
  expect viewer.tab.is_visible("Your sister did it faster, and she was an egg.")
  viewer
}

test "in any window from a small phone's up, either card and the family are both in sight" {
  set_time_limit(240s)
  var viewer = if each(true, false) { home_with_most_words() } else { at_dusk() }
  var rng = random.new(1)

  // These are the smallest, and those on each side of where style.css changes its layout.
  var sizes: List<(Int, Int)> = [
    (568, 320), (320, 568), (641, 320), (568, 480), (568, 481), (640, 561), (641, 561),
  ]
  for _ in 0..3 {
    sizes.push((rng.between(568, 1400), rng.between(320, 700)))
    sizes.push((rng.between(320, 568), rng.between(568, 900)))
  }

  for (width, height) in sizes { expect_ending_in_sight(edit viewer, width, height) }
}

fn expect_buttons_in_reach(viewer: Viewer, width: Int, height: Int) {
  viewer.tab.resize(width, height, pixel_ratio: 0.25)
  boxes = viewer.tab.bounding_boxes(css(".slip:not(.verdict), button"))
  expect_to_fit(boxes, window_box(width, height))
}

test "on a small phone either way up, every button of a deep showing can be reached" {
  set_time_limit(120s)
  var viewer = Viewer(1, 568, 320, series: :deep)
  viewer.hold(:stay, 45)
  viewer.hold(:right, 2)
  viewer.tab.click("Map")
  viewer.tab.click("Show me a way")
  expect viewer.tab.texts(css("footer button"))
    == ["Wet way", "Dry way", "Mixed way", "Back to my climb"]
  for (width, height) in [(568, 320), (320, 568)] { expect_buttons_in_reach(viewer, width, height) }
}

test "in the shortest window, a deep map's buttons can be reached, and a remarked-on showing's" {
  set_time_limit(120s)
  var viewer = Viewer(1, 568, 232, series: :deep)
  viewer.hold(:stay, 45)
  viewer.hold(:left, 10)
  viewer.tab.click("Map")
  expect_buttons_in_reach(viewer, 568, 232)
  viewer.tab.click("Show me a way")
  expect_buttons_in_reach(viewer, 568, 232)
  wait(4s)
  expect viewer.tab.is_visible("Back before dusk, please.")
  expect viewer.tab.count(css("footer button")) == 4
  expect_buttons_in_reach(viewer, 568, 232)
}

fn expect_card_to_fit_shortest_windows(viewer: Viewer) {
  for height in [260, 232] {
    expect_buttons_in_reach(viewer, 568, height)
    expect_card_in_sight(viewer, 568, height)
  }
}

test "in the shortest windows, both buttons of each card after a race can be reached" {
  set_time_limit(120s)
  var viewer = Viewer(1, 568, 260, is_race: true)
  play(edit viewer, [
    (:stay, 30), (:right, 27), (:left, 45), (:shake, 25), (:right, 30), (:left, 30),
  ])
  expect viewer.tab.is_visible("Your sister won by 0.9 s.")
  expect_card_to_fit_shortest_windows(viewer)
  viewer.tab.click("Climb it again")
  wait(3s)
  playing.hold(viewer.tab, "left", 200ms)
  wait(70s)
  expect viewer.tab.is_visible("Dusk got there first")
  expect_card_to_fit_shortest_windows(viewer)
}

// The mixed way has the longest heading.
test "on a small phone either way up, a deep closing card and the family are both in sight" {
  set_time_limit(240s)
  var viewer = Viewer(1, 390, 700, series: :deep)
  var pilot = Pilot(viewer.tab)
  pilot.follow(viewer.climb.thicket.route)
  expect viewer.tab.is_visible("Home by the mixed way")
  for (width, height) in [(568, 320), (320, 568)] {
    expect_ending_in_sight(edit viewer, width, height)
  }
}

// The sister sits 31 pixels toward the parents, and the player as far the other way.
fn expect_both_chicks_in_sight(viewer: Viewer) {
  tangle = viewer.climb.thicket.tangle
  seat = Point.from_pixels(31 * tangle.branches[tangle.nest_branch()].heading(), 0)
  expect viewer.has_sister_at(Spot.from_point(tangle.nest().plus(seat)))
  viewer.expect_chick_at(tangle.nest().minus(seat))
  nest = Spot.from_point(tangle.nest())
  expect viewer.is_uncovered(
    [Spot(-85.0, -100.0), Spot(85.0, 20.0)].map(it => viewer.in_window(nest + it))
  )
}

// The second is mirrored and gets the longest verdict, and the third has the longest heading too.
test "after a race, the card, both chicks and both parents are in sight on a small phone" {
  set_time_limit(300s)
  (series, number, delay) =
    each((Series.riverbank, 1, 1800), (Series.riverbank, 2, 1802), (Series.deep, 1, 1800))
  var viewer = Viewer(number, 390, 700, series: series, is_race: true)
  waiting: List<Move> = [
    Move { steer: :left, ticks: 1 },
    Move { steer: :right, ticks: 1 },
    Move { steer: :stay, ticks: delay - 2 },
  ]
  viewer.follow(Route { moves: waiting + viewer.climb.thicket.route.moves })
  expect viewer.tab.is_visible("Your sister won by 15.0 s.")
  expect number == 1 and series == :riverbank or viewer.tab.has_text(css("q"), "she was an egg")
  for (width, height) in [(568, 320), (320, 568), (568, 481), (641, 561)] {
    expect_ending_in_sight(edit viewer, width, height)
    expect_both_chicks_in_sight(viewer)
  }
}
