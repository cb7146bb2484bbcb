import ./address { Address }
import ./testing/samples { cane, fork, low_bough, root, straight, twig }

test "a cane meets a different neighbor as the chick dries" (water: Water) {
  expected: Grip? = if water >= 1400 {
    Grip { branch: low_bough, along: 2500 }
  } else if water <= 300 {
    Grip { branch: twig, along: 500 }
  } else {
    none
  }

  expect fork().crossing(Grip { branch: cane, along: whole }, water) == expected
}

test "a claw reaches exactly 30 pixels" {
  tip = Grip { branch: cane, along: whole }
  expect fork().crossing(tip, each(300, 1400)) is not none
  expect fork().crossing(tip, each(301, 1399)) is none
}

test "a base leads back to the branch that it grows from" {
  expect fork().crossing(Grip { branch: cane, along: 0 }, 900)
    == Grip { branch: root, along: whole }
}

test "the nearer of two neighbors is taken, whichever is listed first" {
  near = straight(:bough, (0, 110), (200, 110))
  far = straight(:bough, (0, 80), (200, 80))
  from = straight(:bough, (0, 0), (100, 100))
  tip = Grip { branch: 0, along: whole }
  expect Tangle { branches: [from, near, far] }.crossing(tip, 0)?.branch == 1
  expect Tangle { branches: [from, far, near] }.crossing(tip, 0)?.branch == 2
}

test "a wet chick isn't offered the thin end of a twig" {
  branches = [straight(:bough, (0, 0), (100, 100)), straight(:twig, (500, 100), (100, 100))]
  tip = Grip { branch: 0, along: whole }
  expect Tangle { branches }.crossing(tip, 1500) is none
  expect Tangle { branches }.crossing(tip, 500) == Grip { branch: 1, along: whole }
}

fn reaches_one_branch_at_every_weight(tangle: Tangle, tip: Size) -> Bool {
  first = tangle.way_on(tip, 0) else return false
  for water in 1..=sodden {
    if tangle.way_on(tip, water)?.branch != first.branch { return false }
  }

  true
}

test "a tip is steady exactly when it reaches the same branch at every weight" {
  set_time_limit(120s)
  address = each(Address.on_riverbank(each(1..=9)), Address.deep(each(1..=6)))
  thicket = address.grow()
  for tip, is_steady in thicket.steady_tips {
    expect is_steady == reaches_one_branch_at_every_weight(thicket.tangle, tip)
  }

  expect thicket.steady_tips.size == thicket.tangle.branches.size
}

test "a tip isn't steady if it meets another branch only at weights in between" {
  from = straight(:cane, (0, 0), (100, 100), sag: 54)
  long = straight(:bough, (110, 0), (110, 200))
  expect Tangle { branches: [from, long] }.is_steady(0)
  expect not Tangle { branches: [from, long, straight(:bough, (104, 70), (300, 70))] }.is_steady(0)
}

test "a tip that never moves isn't steady if its hold stops bearing the chick" {
  from = straight(:bough, (0, 0), (100, 100))
  weak = straight(:twig, (500, 100), (100, 100))
  stout = straight(:bough, (0, 120), (200, 120))
  expect Tangle { branches: [from, stout] }.is_steady(0)
  expect not Tangle { branches: [from, weak, stout] }.is_steady(0)
}
