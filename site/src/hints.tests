import ./branch { Along }
import ./chick { start }
import ./samples { cane, fork, low_bough, root, twig }

fn hint(branch: Size, along: Along, water: Water, tangle: Tangle = fork()) -> Hint? {
  hint_for(tangle, Chick { place: :perch(Grip { branch, along }, 0), water })
}

test "there's no hint while the way is clear" {
  expect hint(root, 0, sodden) is none
  expect hint(cane, 0, 900) is none
  expect hint(cane, 5000, 900) is none
  expect hint(cane, whole, 1600) is none
}

test "each way of being stuck has its own hint" {
  expect hint_for(fork(), start) == :find_root
  expect hint(twig, 2000, sodden) == :weak_twig
  expect hint(cane, 9000, 900) == :too_heavy
  expect hint(cane, 9000, 900, tangle: Tangle { branches: fork().branches[..twig] }) == :too_light
  expect hint(low_bough, whole, 900) == :dead_end
  expect hint(low_bough, 0, 900) == :dead_end
}
