import ./testing/samples { cane, fork, low_bough, root, twig }

fn perched(branch: Size, along: Along, water: Water) -> Chick {
  Chick { place: :perch(Grip { branch, along }, 0), water }
}

fn after(from: Chick, steer: Steer, ticks: Size) -> Chick {
  var chick = from
  for _ in 0..ticks { chick = chick.step(fork(), steer) }
  chick
}

test "the chick swims to a root, comes out sodden, and can slide back in" {
  expect after(start, :right, 99) == Chick { place: :river(99), water: sodden }
  expect after(start, :right, 100) == perched(root, 0, sodden)
  expect after(perched(root, 0, 900), :left, 2) == Chick { place: :river(99), water: sodden }
}

test "a chick that has just slid off a root can turn and climb back on" {
  afloat = after(perched(root, 0, 900), :left, 1)
  expect afloat.place == :river(100)
  expect after(afloat, :right, 1) == perched(root, 0, sodden)
}

test "the bank stops a swimmer" { expect after(start, :left, 1000).place == :river(-400) }

test "a chick drips dry, and four times as fast when it shakes" {
  expect after(perched(root, 5000, sodden), :stay, 120) == perched(root, 5000, 1880)
  expect after(perched(root, 5000, sodden), :shake, 120) == perched(root, 5000, 1520)
  expect after(perched(root, 5000, 3), :shake, 5).water == 0
}

test "a dry chick scrambles faster than a wet one" {
  expect after(perched(low_bough, 0, sodden), :right, 1).grip()?.along == 30
  expect after(perched(low_bough, 0, 0), :right, 1).grip()?.along == 42
}

test "a leaf soaks the chick each time that it passes" {
  expect after(perched(cane, 1500, 0), :right, 1).water == 0
  expect after(perched(cane, 1590, 0), :right, 1).water == sodden
  expect after(perched(cane, 2410, 0), :left, 1).water == sodden
}

test "the same tip leads down for a heavy chick, and up for a light one" {
  expect after(perched(cane, whole, 1600), :right, 1) == perched(low_bough, 2500, 1599)
  expect after(perched(cane, whole, 100), :right, 1) == perched(twig, 500, 99)
}

test "a moving chick crosses from less than a stride short of a tip or a base" {
  stride = 30
  expect pace(fork().branches[cane], 1600) == stride
  expect after(perched(cane, whole - stride, 1600), :right, 1) == perched(cane, whole, 1599)
  expect after(perched(cane, whole - stride + 1, 1600), :right, 1) == perched(low_bough, 2500, 1599)
  expect after(perched(cane, stride, 1600), :left, 1) == perched(cane, 0, 1599)
  expect after(perched(cane, stride - 1, 1600), :left, 1) == perched(root, whole, 1599)
}

test "the last drip of a crossing still counts" {
  expect after(perched(cane, whole, 1400), :right, 1).grip()?.branch == low_bough
}

test "a chick that pushes at a bare tip teeters, and then falls" {
  brink = perched(low_bough, whole, 0)
  expect after(brink, :right, 84).is_teetering()
  expect after(brink, :right, 85).place == :air(642, 2140, 0)
  expect after(after(brink, :right, 85), :stay, 70) == Chick { place: :river(642), water: sodden }
}

test "letting go of the key saves a teetering chick" {
  teetering = after(perched(low_bough, whole, 0), :right, 84)
  expect after(teetering, :stay, 500) == perched(low_bough, whole, 0)
}

test "a twig drops a wet chick, and carries a dry one home" {
  expect after(perched(twig, 0, sodden), :right, 400).place is :river(_)
  expect after(perched(twig, 0, 0), :right, 400).place == :nest
}
