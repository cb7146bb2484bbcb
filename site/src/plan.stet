// Stacks storeys into a tangle.
import ./branch { Bow, Branch }
import ./point { Point, pixel }
import ./storeys { Storey }
import ./tangle { Tangle }

// Stretching a storey keeps its branches touching, as long as it's by no more than this.
pub type Percent = Int where 92 <= it <= 108

// The storeys are listed from the river up, and the crown is added on top of them.
pub data Plan {
  storeys: List<Storey>,
  is_mirrored: Bool = false,
  width: Percent = 100,
  height: Percent = 100,
}

pub fn Plan.grow(self) -> Tangle {
  var branches = List<Branch>(), floor = 0, side = if @is_mirrored { -1 } else { 1 }
  for storey in @storeys + [Storey.crown] {
    for sketch in storey.branches() { branches.push(@planted(sketch, floor, side)) }
    exit = branches[branches.size - 1].tip
    floor = exit.y
    side = if exit.x > 0 { -1 } else { 1 }
  }

  Tangle { branches }
}

fn Plan.planted(self, sketch: Branch, floor: Int, side: Int) -> Branch {
  lift = Point { y: floor }
  bow = @stretched(Point { x: sketch.bow.across, y: sketch.bow.down }, side)
  Branch {
    ..sketch,
    base: @stretched(sketch.base, side).plus(lift),
    middle: @stretched(sketch.middle, side).plus(lift),
    tip: @stretched(sketch.tip, side).plus(lift),
    bow: Bow { across: bow.x, down: bow.y },
  }
}

fn Plan.stretched(self, pixels: Point, side: Int) -> Point {
  Point { x: pixels.x * side * pixel * @width / 100, y: pixels.y * pixel * @height / 100 }
}
