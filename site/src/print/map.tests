// Reads the map back off the canvas. Its marks are measured in the window's pixels.
import math { tau }
import random
import test_tabs { css, wait }
import ../address { Series }
import ../branch { whole }
import ../testing/boxes { expect_to_fit, window_box }
import ../testing/inks { Seen, ink_in_window }
import ../testing/viewer { Viewer }
import ./spot { Spot }

with test_tabs

fn is_inked(viewer: Viewer, ink: Seen, center: Spot, offsets: [Spot]) -> Bool {
  offsets.all(offset => ink_in_window(viewer.tab, center.x + offset.x, center.y + offset.y) == ink)
}

fn around(radius: F64, count: Int) -> List<Spot> {
  List.filled_by(count, index => Spot.polar(tau * (F64(index) + 0.5) / F64(count), radius))
}

// Looks for a circle that's from 14 to 27 pixels across.
fn has_ring(viewer: Viewer, center: Spot) -> Bool {
  List
    .filled_by(14, step => 7.0 + 0.5 * F64(step))
    .any(radius => is_inked(viewer, :dark, center, around(radius, 8)))
}

// Looks for a star's eight points, beyond where a ring would be.
fn has_star(viewer: Viewer, center: Spot) -> Bool {
  size = max(viewer.zoom(), 15.0 / 26.0)
  points = List.filled_by(8, index => Spot.polar(tau * F64(index) / 8.0, 19.0 * size))
  is_inked(viewer, :dark, center, points + around(13.5 * size, 8))
}

// Looks for four arms that reach the corners of a square 10 pixels across.
fn has_cross(viewer: Viewer, center: Spot) -> Bool {
  is_inked(viewer, :dark, center, around(3.5, 4) + around(7.1, 4))
}

fn expect_marks(viewer: Viewer) {
  (tangle, water) = (viewer.climb.thicket.tangle, viewer.climb.chick.water)
  for index, branch in tangle.branches {
    limit = branch.limit(water)
    end = viewer.in_window(Spot.from_point(branch.pink(limit, water)))
    expect has_ring(viewer, end) == (tangle.way_on(index, water) is not none)
    expect has_star(viewer, end) == (has_ring(viewer, end) and not tangle.is_steady(index))
    expect limit == whole or has_cross(viewer, end)
  }
}

// The pink turns dark where it overprints a branch or a ring, but it's still the most of the patch.
fn has_pink_patch(viewer: Viewer, center: Spot) -> Bool {
  inks = (around(2.0, 4) + around(4.0, 8) + around(5.5, 12)).map(
    it => ink_in_window(viewer.tab, center.x + it.x, center.y + it.y)
  )
  inks.all(ink => ink is :pink | :dark) and 2 * inks.count(ink => ink == :pink) > inks.size
}

// Looks just above and below the chick for a patch of solid pink, which no ring has.
fn expect_chick_marked(viewer: Viewer) {
  feet = Spot.from_point(viewer.climb.chick.feet(viewer.climb.thicket.tangle))
  near = [-60.0, 0.0].map(y => viewer.in_window(feet + Spot(0.0, y)))
  places =
    [-24.0, -18.0].map(y => near[0] + Spot(0.0, y)) + [18.0, 24.0].map(y => near[1] + Spot(0.0, y))
  in_sight = places.filter(place => viewer.is_uncovered(around(15.0, 4).map(it => place + it)))
  expect in_sight.any(place => has_pink_patch(viewer, place))
}

// Two corners of a box round the nest, and the parents who stand on its branch.
fn family_box(viewer: Viewer) -> (Spot, Spot) {
  tangle = viewer.climb.thicket.tangle
  nest = Spot.from_point(tangle.nest())
  perch = Spot.from_point(tangle.branches[tangle.nest_branch()].teal(9600))
  side = if perch.x > nest.x { 1.0 } else { -1.0 }
  top_corner = viewer.in_window(perch + Spot(95.0 * side, -176.0))
  bottom_corner = viewer.in_window(nest + Spot(-66.0 * side, 28.0))
  (top_corner, bottom_corner)
}

// Nothing of the parents is printed above the box that's checked.
fn expect_family_in_sight(viewer: Viewer) {
  (top_corner, bottom_corner) = family_box(viewer)
  expect viewer.is_uncovered([top_corner, bottom_corner])
  row = List.filled_by(60, step => Spot((bottom_corner.x - top_corner.x) * F64(step) / 60.0, -1.0))
  expect is_inked(viewer, :paper, top_corner, row)
}

fn tallest_lessons_map() -> Viewer {
  (width, height) = each((1280, 800), (390, 700))
  var viewer = Viewer(7, width, height)
  viewer.hold(:stay, 50)
  viewer.tab.click("Map")
  viewer.settle(:whole_thicket, width, height)
  viewer
}

test "on the tallest lesson's map, the rings and the crosses are big enough to see" {
  set_time_limit(120s)
  expect_marks(tallest_lessons_map())
}

// The branches whose tips have plain rings, and those whose rings are starred.
fn rings(viewer: Viewer) -> (List<Int>, List<Int>) {
  var plain = List<Int>(), starred = List<Int>()
  for index, branch in viewer.climb.thicket.tangle.branches {
    tip = viewer.in_window(Spot.from_point(branch.pink(whole, viewer.climb.chick.water)))
    if has_star(viewer, tip) {
      starred.push(index)
    } else if has_ring(viewer, tip) {
      plain.push(index)
    }
  }

  (plain, starred)
}

test "the tallest lesson's map starts with 12 plain rings, and a star on its topmost cane" {
  set_time_limit(120s)
  viewer = tallest_lessons_map()
  (plain, starred) = rings(viewer)
  topmost_cane = viewer.climb.thicket.tangle.branches.find_last_where(it => it.wood == :cane)
  expect plain.size == 12 and starred.size == 1 and starred.first() == topmost_cane
}

test "halfway up the first cane, its ring is starred and the other four are plain" {
  set_time_limit(120s)
  var viewer = Viewer(1, 390, 700)
  viewer.hold(:stay, 30)
  viewer.hold(:right, 27)
  viewer.hold(:left, 30)
  viewer.tab.click("Map")
  viewer.settle(:whole_thicket, 390, 700)
  expect rings(viewer) == ([0, 2, 4, 5], [1])
}

test "on the tallest lesson's map, the chick is marked" {
  set_time_limit(120s)
  expect_chick_marked(tallest_lessons_map())
}

test "on the tallest lesson's map, no bar covers a parent" {
  set_time_limit(120s)
  expect_family_in_sight(tallest_lessons_map())
}

test "a map can be read at any stage of a climb, in a window of any size" {
  set_time_limit(240s)

  // These are the lowest thicket, which is mirrored, and the tallest of the first 150.
  number = each(2, 8)
  var viewer = Viewer(number, 390, 700), rng = random.new(number)
  viewer.tab.click("Map")
  viewer.tab.click("Show me a way")
  var sizes: List<(Int, Int)> = [(568, 320), (320, 568)]
  for _ in 0..3 { sizes.push((rng.between(360, 1000), rng.between(400, 800))) }
  sizes.push((568, 320))
  for index, (width, height) in sizes {
    // The first map has the chick in the river, and the last has it in the nest.
    ticks = max(viewer.climb.thicket.route.ticks() * index / (sizes.size - 1), 1)
    while viewer.climb.ticks < ticks { viewer.pass_frame(none) }
    viewer.tab.press("m")
    viewer.settle(:whole_thicket, width, height)
    expect_marks(viewer)
    expect_chick_marked(viewer)
    expect_family_in_sight(viewer)
    viewer.tab.press("m")
  }

  expect viewer.climb.outcome() == :home
}

// Reads up from the top of the outer parent's head to the last of its crest.
fn top_of_parents(viewer: Viewer) -> F64 {
  tangle = viewer.climb.thicket.tangle
  branch = tangle.branches[tangle.nest_branch()]
  head = viewer.in_window(
    Spot.from_point(branch.teal(9600)) + Spot(-16.0 * F64(branch.heading()), -114.0)
  )
  expect ink_in_window(viewer.tab, head.x, head.y) != :paper
  var top = head.y
  while ink_in_window(viewer.tab, head.x, top - 0.5) != :paper { top -= 0.5 }
  top
}

fn expect_branches_uncovered(viewer: Viewer) {
  var places = List<Spot>()
  for branch in viewer.climb.thicket.tangle.branches {
    for along in 0..=whole by 1000 {
      for point in [branch.teal(along), branch.pink(along, viewer.climb.chick.water)] {
        places.push(viewer.in_window(Spot.from_point(point)))
      }
    }
  }

  expect viewer.is_uncovered(places)
}

fn expect_bars_in_sight(viewer: Viewer, width: Int, height: Int) {
  boxes = viewer.tab.bounding_boxes(css(".slip, button"))
  expect boxes.size == 2 + 4 + 2
  expect_to_fit(boxes, window_box(width, height))
  expect not viewer.tab.overflows_horizontally(css(".gauges"))
}

test "in a short window the bars move aside, and a tall map gets three quarters of the height" {
  set_time_limit(240s)

  // The first is the lowest thicket, and the last has the longest name.
  (series, number, is_tall) =
    each((Series.riverbank, 2, false), (Series.riverbank, 7, true), (Series.deep, 3, true))
  var viewer = Viewer(number, 568, 320, series: series)
  viewer.hold(:stay, 55)
  viewer.tab.click("Map")
  for (width, height) in [(568, 320), (480, 320), (320, 454), (480, 480), (844, 390), (1000, 480)] {
    viewer.settle(:whole_thicket, width, height)
    waterline = viewer.in_window(Spot {})
    expect not is_tall or waterline.y - top_of_parents(viewer) >= 0.75 * F64(height)

    // Bare paper has 247 of red, and the river about half as much. This reads down a slant, since
    // a level row could lie along a glint.
    river = List.filled_by(
      9,
      step => viewer.tab.color_at(
        css("canvas"),
        waterline.x - 8.0 * F64(step),
        waterline.y + 2.0 + F64(step),
      ).r,
    )
    expect river.sum() / river.size < 170
    expect_marks(viewer)
    expect_chick_marked(viewer)
    expect viewer.is_uncovered([family_box(viewer).0, family_box(viewer).1])
    expect_branches_uncovered(viewer)
    expect_bars_in_sight(viewer, width, height)
  }
}

// The teal arrow is 21 pixels wide, so this looks for solid teal in its head and its shaft, and for
// a dark edge on each side of the shaft. It points from `from`, at a chick with its feet at `feet`.
fn has_teal_arrow(viewer: Viewer, feet: Spot, from: Spot) -> Bool {
  tip = viewer.in_window(feet + Spot(34.0 * from.x, 40.0 * from.y - 40.0))
  is_inked(viewer, :teal, tip, [9.0, 13.0, 17.0, 21.0].map(back => from * back))
    and is_inked(viewer, :dark, tip + from * 21.0, [-4.9, 4.9].map(it => from.normal() * it))
}

const above = Spot(0.0, -1.0)

fn open_map(edit viewer: Viewer) {
  viewer.tab.click("Map")
  viewer.settle(:whole_thicket, 390, 700)
}

test "the teal arrow points at the sister, who waits for the map, the picker and a showing" {
  set_time_limit(240s)
  var viewer = Viewer(1, 390, 700, is_race: true)
  tab = viewer.tab
  viewer.hold(:stay, 30)
  viewer.hold(:left, 1)
  viewer.hold(:stay, 54)
  open_map(edit viewer)
  on_cane = viewer.sisters_feet()
  expect viewer.climb.ticks == 660 and viewer.sister().grip()?.branch == 1
  expect has_teal_arrow(viewer, on_cane, above)
  expect_chick_marked(viewer)
  expect_marks(viewer)

  tab.resize(390, 700, pixel_ratio: 0.25)
  wait(10s)
  tab.click("Carry on")
  tab.click("Thickets")
  wait(2s)
  tab.click("Close")
  open_map(edit viewer)
  expect has_teal_arrow(viewer, on_cane, above)

  // In a showing she's neither where she was, nor waiting in the river.
  tab.click("Show me a way")
  open_map(edit viewer)
  expect not has_teal_arrow(viewer, on_cane, above)
  expect not [above, Spot(-1.0, 0.0)].any(from => has_teal_arrow(viewer, Spot(-62.0, 0.0), from))
  tab.click("Carry on")
  tab.click("Back to my climb")
  viewer.settle(:whole_thicket, 390, 700)
  expect has_teal_arrow(viewer, on_cane, above)

  // She's short of her seat at 13.2 seconds, and in it at 13.3.
  seat = Spot.from_point(viewer.climb.thicket.tangle.nest()) - Spot(31.0, 0.0)
  for (frames, is_home) in [(77, false), (1, true)] {
    tab.click("Carry on")
    viewer.hold(:stay, frames)
    open_map(edit viewer)
    expect has_teal_arrow(viewer, seat, -above) == is_home
  }

  // In the river, her arrow has to come from the side.
  tab.click("Start over")
  wait(3s)
  open_map(edit viewer)
  expect has_teal_arrow(viewer, Spot(-62.0, 0.0), Spot(-1.0, 0.0))
  expect has_pink_patch(viewer, viewer.in_window(Spot(0.0, -60.0)) + Spot(0.0, -18.0))
}

test "in Deep 1 she carries on up the other side when the player falls, and is home at 23.7 s" {
  set_time_limit(240s)
  var viewer = Viewer(1, 390, 700, series: :deep, is_race: true)
  viewer.hold(:stay, 50)
  viewer.hold(:left, 35)
  viewer.hold(:right, 30)
  open_map(edit viewer)
  expect viewer.climb.falls == 1 and viewer.sisters_feet().x > 0.0
  expect has_teal_arrow(viewer, viewer.sisters_feet(), above)
  viewer.tab.click("Carry on")
  viewer.hold(:stay, 173)
  open_map(edit viewer)
  expect viewer.sister().place == :nest and has_teal_arrow(viewer, viewer.sisters_feet(), -above)
  expect_marks(viewer)
  expect_family_in_sight(viewer)
}
