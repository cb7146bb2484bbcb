const cane = Branch {
  wood: :cane,
  base: Point { x: 0, y: 0 },
  middle: Point { x: 1000, y: 800 },
  tip: Point { x: 2000, y: 1000 },
  bow: Bow { across: 540, down: 1080 },
}

test "a branch at rest passes through its base, middle and tip" {
  expect [0, 5000, 10_000].map(along => cane.teal(along)) == [cane.base, cane.middle, cane.tip]
  expect cane.teal(2500) == Point { x: 500, y: 475 }
}

test "a sodden chick bows the tip fully, the middle a quarter as far, and the base not at all" {
  expect cane.pink(whole, sodden) == Point { x: 2540, y: -80 }
  expect cane.pink(5000, sodden) == Point { x: 1135, y: 530 }
  expect cane.pink(0, sodden) == cane.base
}

test "a dry chick leaves the prints slightly apart" {
  expect cane.pink(whole, 0) == Point { x: 2040, y: 920 }
}

test "the wood beyond the chick tilts, and stops short of its pink" {
  expect cane.bent(whole, 5000, sodden) == Point { x: 2405, y: 190 }
}

test "a sodden sister at the tip bends the outer half, and a dry player's half stays on its pink" {
  expect cane.bent_by_both(5000, 5000, 0, whole, sodden) == Point { x: 1010, y: 780 }
  expect cane.bent_by_both(whole, 5000, 0, whole, sodden) == Point { x: 2165, y: 670 }
}

test "a twig bears a wet chick only part of the way" {
  twig = Branch { ..cane, wood: :twig }
  expect [sodden, 1160, 501, 500].map(water => twig.limit(water)) == [3055, 5000, 9984, whole]
  expect cane.limit(sodden) == whole
}
