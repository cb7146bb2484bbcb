// Draws the branches of a storey, in pixels.
import ./branch { Along, Bow, Branch, Wood }
import ./point { Point }

pub type Pixels = (Int, Int)

pub fn root(base: Pixels, middle: Pixels, tip: Pixels, leaf: Along? = none) -> Branch {
  sketch(:root, base, middle, tip, Bow { down: 9 }, leaf)
}

pub fn bough(base: Pixels, middle: Pixels, tip: Pixels, leaf: Along? = none) -> Branch {
  sketch(:bough, base, middle, tip, Bow { down: 13 }, leaf)
}

pub fn cane(base: Pixels, middle: Pixels, tip: Pixels, bow: Bow, leaf: Along? = none) -> Branch {
  sketch(:cane, base, middle, tip, bow, leaf)
}

pub fn twig(base: Pixels, middle: Pixels, tip: Pixels, bow: Bow) -> Branch {
  sketch(:twig, base, middle, tip, bow, none)
}

fn sketch(wood: Wood, base: Pixels, middle: Pixels, tip: Pixels, bow: Bow, leaf: Along?) -> Branch {
  Branch { wood, base: at(base), middle: at(middle), tip: at(tip), bow, leaf }
}

fn at(pixels: Pixels) -> Point { Point { x: pixels.0, y: pixels.1 } }
