import ./scout { find_route }
import ./testing/climbing { afloat, steer_until, thicket_of }
import ./testing/samples { fork, low_bough, straight }
import ./thicket { Thicket }

test "a tangle whose rings lead round in a circle is refused, though it has a way home" {
  var tangle = fork()
  tangle.branches.insert(low_bough + 1, straight(:bough, (920, 214), (700, 214)))
  expect tangle.way_on(low_bough, 0)?.branch == low_bough + 1
  expect tangle.way_on(low_bough + 1, 0)?.branch == low_bough
  expect find_route(tangle, 30)?.replay(tangle).is_home == true
  expect Thicket.from_tangle(tangle) is none
}

test "a tip that leads back only when it's bowed is noticed" {
  below = straight(:bough, (0, 0), (400, 0))
  expect not leads_onward(Tangle {
    branches: [below, straight(:cane, (0, 0), (200, 130), sag: 100)],
  })

  expect leads_onward(Tangle { branches: [below, straight(:cane, (0, 0), (200, 131), sag: 100)] })
}

test "from a bough that leads nowhere, the way out is by the river" {
  var climb = afloat(thicket_of(fork()))
  steer_until(edit climb, :right, chick => chick.grip()?.branch == low_bough)
  expect escape(climb) == start
}

test "a tangle with a root that starts at the bank is refused, though it has a way home" {
  var tangle = fork()
  tangle.branches.insert(0, straight(:root, (-560, 0), (-700, 100)))
  expect leads_onward(tangle) and find_route(tangle, 30)?.replay(tangle).is_home == true
  expect Thicket.from_tangle(tangle) is none
  tangle.branches[0] = straight(:root, (-559, 0), (-700, 100))
  expect Thicket.from_tangle(tangle) is not none
}
