test "width, height and mirroring each change only their own direction" {
  cane =
    Plan { storeys: [:cane_bank], is_mirrored: true, width: 92, height: 108 }.grow().branches[1]
  expect cane.tip == Point { x: -736, y: 3672 } and cane.bow == Bow { across: 644, down: 2052 }
}
