import ./samples { cane, fork, low_bough, root, straight, twig }

test "a cane meets a different neighbor as the chick dries" (water: Water) {
  expected: Grip? = if water >= 1400 {
    Grip { branch: low_bough, along: 2500 }
  } else if water <= 300 {
    Grip { branch: twig, along: 500 }
  } else {
    none
  }

  expect fork().crossing(Grip { branch: cane, along: whole }, water) == expected
}

test "a claw reaches exactly 30 pixels" {
  tip = Grip { branch: cane, along: whole }
  expect fork().crossing(tip, each(300, 1400)) is not none
  expect fork().crossing(tip, each(301, 1399)) is none
}

test "a base leads back to the branch that it grows from" {
  expect fork().crossing(Grip { branch: cane, along: 0 }, 900)
    == Grip { branch: root, along: whole }
}

test "the nearer of two neighbors is taken, whichever is listed first" {
  near = straight(:bough, (0, 110), (200, 110))
  far = straight(:bough, (0, 80), (200, 80))
  from = straight(:bough, (0, 0), (100, 100))
  tip = Grip { branch: 0, along: whole }
  expect Tangle { branches: [from, near, far] }.crossing(tip, 0)?.branch == 1
  expect Tangle { branches: [from, far, near] }.crossing(tip, 0)?.branch == 2
}

test "a wet chick isn't offered the thin end of a twig" {
  branches = [straight(:bough, (0, 0), (100, 100)), straight(:twig, (500, 100), (100, 100))]
  tip = Grip { branch: 0, along: whole }
  expect Tangle { branches }.crossing(tip, 1500) is none
  expect Tangle { branches }.crossing(tip, 500) == Grip { branch: 1, along: whole }
}
