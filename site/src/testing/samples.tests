// Small tangles of straight branches, whose crossings are easy to work out by hand.
import ../branch { Bow, Branch, Wood }
import ../point { Point }
import ../tangle { Tangle }

// The ends are in pixels, and so is `sag`, which is how far a sodden chick lowers the tip.
pub fn straight(wood: Wood, from: (Int, Int), to: (Int, Int), sag: Size = 0) -> Branch {
  Branch {
    wood,
    base: Point.from_pixels(from.0, from.1),
    middle: Point.from_pixels((from.0 + to.0) / 2, (from.1 + to.1) / 2),
    tip: Point.from_pixels(to.0, to.1),
    bow: Bow { down: sag * 10 },
  }
}

pub const root = 0
pub const cane = 1
pub const low_bough = 2
pub const twig = 3

// The cane's tip drops one pixel for every 10 of weight. It meets the low bough, which leads
// nowhere, when the chick is wet, and the twig that leads home when it's nearly dry.
pub fn fork() -> Tangle {
  Tangle {
    branches: [
      straight(:root, (140, 0), (300, 100)),
      Branch { ..straight(:cane, (300, 100), (600, 400), sag: 216), leaf: 2000 },
      straight(:bough, (500, 214), (900, 214)),
      straight(:twig, (580, 384), (980, 384), sag: 108),
      straight(:bough, (980, 370), (1380, 370)),
    ],
  }
}
