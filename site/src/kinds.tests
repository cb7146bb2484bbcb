import ./chick { Steer, start }
import ./climb { Climb }
import ./testing/climbing { afloat, steer_until, thicket_of }
import ./testing/samples { cane, fork, root }

// Stops one stride short of the leaf, and lets the chick drip until it has this much water.
fn dry_by_leaf(edit climb: Climb, water: Water) {
  steer_until(
    edit climb,
    :right,
    chick => chick.grip() is some(at) and at.branch == cane and at.along >= 1572,
  )
  steer_until(edit climb, :left, chick => not chick.is_under_leaf(fork()))
  steer_until(edit climb, :stay, chick => chick.water == water)
}

fn soak(edit climb: Climb) {
  steer_until(edit climb, :right, chick => chick.is_under_leaf(fork()))
}

test "a climb is still wet after the last moment of Damp, and another leaf" {
  var climb = afloat(thicket_of(fork()))
  soak(edit climb)
  expect climb.kind() == :wet
  dry_by_leaf(edit climb, 501)
  expect words.wetness(climb.chick.water) == "Damp" and climb.kind() == :wet
  soak(edit climb)
  expect climb.kind() == :wet
}

test "one moment of Fluffy, before the first leaf or after it, makes a climb mixed for good" {
  var climb = afloat(thicket_of(fork()))
  is_soaked_first = each(true, false)
  if is_soaked_first { soak(edit climb) }
  dry_by_leaf(edit climb, 500)
  expect words.wetness(climb.chick.water) == "Fluffy"
  expect climb.kind() == if is_soaked_first { :mixed } else { :dry }
  _ = climb.tick(:right)
  expect words.wetness(climb.chick.water) == "Sodden"
  for _ in 0..3 {
    expect climb.kind() == :mixed
    dry_by_leaf(edit climb, 1900)
    soak(edit climb)
  }
}

test "a chick that meets no leaf has made a dry climb, whatever the gauge reads at the nest" {
  bough = samples.straight(:bough, (300, 100), (500, 100))
  var climb = afloat(thicket_of(Tangle { branches: [fork().branches[root], bough] }))
  (water, reading) = each((1900, "Sodden"), (0, "Bone dry"))
  steer_until(edit climb, :right, chick => chick.grip() is not none)
  steer_until(edit climb, :shake, chick => chick.water <= water + 100)
  steer_until(edit climb, :right, chick => chick.place == :nest)
  expect words.wetness(climb.chick.water) == reading and climb.kind() == :dry
}

test "a fall wipes the slate, and so does backing down a root, while the clock runs on" {
  var climb = afloat(thicket_of(fork()))
  soak(edit climb)
  dry_by_leaf(edit climb, 400)
  expect climb.kind() == :mixed
  (steer, falls) = each((Steer.right, 1), (Steer.left, 0))
  ticks = climb.ticks
  if steer == :right { soak(edit climb) }
  steer_until(edit climb, steer, chick => chick.place is :river(_))
  expect (climb.kind(), climb.falls) == (:dry, falls) and climb.ticks > ticks
  steer_until(edit climb, :left, chick => chick == start)
  soak(edit climb)
  expect climb.kind() == :wet
}
