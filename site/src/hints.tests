import test_tabs { role, wait }
import ./address { Address }
import ./branch { Along }
import ./chick { start }
import ./course { ThicketNumber }
import ./testing/playing { drop_into, hold }
import ./testing/samples { cane, fork, low_bough, root, twig }

fn hint(branch: Size, along: Along, water: Water, tangle: Tangle = fork()) -> Hint? {
  hint_for(tangle, Chick { place: :perch(Grip { branch, along }, 0), water })
}

test "there's no hint while the way is clear" {
  expect hint(root, 0, sodden) is none
  expect hint(cane, 0, 900) is none
  expect hint(cane, 5000, 900) is none
  expect hint(cane, whole, 1600) is none
}

test "each way of being stuck has its own hint" {
  expect hint_for(fork(), start) == :swim_right
  expect hint(twig, 2000, sodden) == :weak_twig
  expect hint(cane, 9000, 900) == :too_heavy
  expect hint(cane, 9000, 900, tangle: Tangle { branches: fork().branches[..twig] }) == :too_light
  expect hint(low_bough, whole, 900) == :dead_end
  expect hint(low_bough, 0, 900) == :dead_end
}

test "after a fall beyond the root, the hint leads under it and back" with test_tabs {
  set_time_limit(120s)
  (number, outward, inward) = each((2, "right", "left"), (3, "left", "right"))
  tab = drop_into(number)
  hold(tab, outward, 3s)
  hold(tab, inward, 3s)
  expect tab.texts(role(:status)) == ["Swim {inward} under the root to its foot, then turn back."]
  hold(tab, inward, 500ms)
  expect tab.texts(role(:status)) == ["Swim {outward} to the root."]
  hold(tab, outward, 1500ms)
  wait(3s)
  expect tab.texts(role(:status)) == [""] and playing.wetness(tab) == "Dripping"
}

test "after a fall, the hint at the far bank leads back across the river" with test_tabs {
  set_time_limit(120s)
  tab = drop_into(2)
  hold(tab, "left", 1s)
  expect tab.texts(role(:status)) == [Address.on_riverbank(2).advice()]
  hold(tab, "right", 4s)
  hold(tab, "left", 9s)
  expect tab.texts(role(:status)) == ["Swim right to the root."]
}

fn river_hint(number: ThicketNumber, strokes: Int) -> Text {
  chick = Chick { place: :river(strokes), water: sodden }
  hint_for(Address.on_riverbank(number).grow().tangle, chick)?.text
    else panic("a swimmer has no hint")
}

// A root's foot is 85 strokes from the middle. Thicket 2 has one on the right, thicket 3 has one on
// the left, and thickets 4 and 5 have both, listed in opposite orders.
test river_hint {
  2, -400 => "Swim right to the root."
  2, 85   => "Swim right to the root."
  2, 86   => "Swim left under the root to its foot, then turn back."
  3, 400  => "Swim left to the root."
  3, -85  => "Swim left to the root."
  3, -86  => "Swim right under the root to its foot, then turn back."
  4, 0    => "Swim right to the root."
  4, -1   => "Swim left to the root."
  5, 0    => "Swim right to the root."
  5, -1   => "Swim left to the root."
  5, -400 => "Swim right under the root to its foot, then turn back."
  5, 400  => "Swim left under the root to its foot, then turn back."
}
