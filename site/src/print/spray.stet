// The drops that fall from the chick, fly off it, and leap from the river.
import browser
import math { pi }
import random { Rng }
import ./press { Press }
import ./shapes { add_leaf, oval }
import ./spot { Spot }

const gravity = 1300.0
const ripple_time = 1.1

type Drop { at: Spot, velocity: Spot, size: F64 }
type Ripple { x: F64, size: F64, age: F64 = 0.0 }

pub type Spray { drops: List<Drop> = [], ripples: List<Ripple> = [], rng: Rng }

pub fn Spray.new() -> Spray { Spray { rng: random.new(0) } }

pub fn Spray.drip(edit self, from: Spot) {
  at = from + Spot(30.0 * @rng.float() - 15.0, 0.0)
  @drops.push(Drop { at, velocity: Spot(0.0, 20.0), size: 11.0 + 4.0 * @rng.float() })
}

// Throws `count` drops up and out, the fastest of them at `speed` pixels a second.
pub fn Spray.fling(edit self, from: Spot, count: Int, speed: F64) {
  for _ in 0..count {
    velocity = Spot.polar(-pi * (0.08 + 0.84 * @rng.float()), speed * (0.45 + 0.55 * @rng.float()))
    @drops.push(Drop { at: from + velocity * 0.04, velocity, size: 8.0 + 9.0 * @rng.float() })
  }
}

pub fn Spray.advance(edit self, seconds: F64) {
  for edit ripple in @ripples { ripple.age += seconds }
  @ripples.retain(ripple => ripple.age < ripple_time)
  for edit drop in @drops {
    drop.velocity.y += gravity * seconds
    drop.at = drop.at + drop.velocity * seconds
    if drop.has_landed() { @ripples.push(Ripple { x: drop.at.x, size: drop.size }) }
  }

  @drops.retain(drop => not drop.has_landed())
}

fn Drop.has_landed(self) -> Bool { @at.y > 6.0 }

pub fn Spray.draw(self, press: Press) {
  for ripple in @ripples {
    spread = ripple.age / ripple_time
    radius = ripple.size * (0.4 + 2.4 * spread.sqrt())
    press.stroke(
      :paper,
      2.6 * (1.02 - spread),
      oval(Spot(ripple.x, ripple.size), radius, radius / 5.0),
    )
  }

  for drop in @drops {
    shape = Path2D()
    add_leaf(shape, drop.at, drop.velocity.angle() + pi, drop.size, 0.55)
    press.fill_outlined(:teal, shape)
  }
}

test "every drop lands, and every ripple fades" {
  var spray = Spray()
  spray.fling(Spot(0.0, -3000.0), 30, 600.0)
  for _ in 0..50 { spray.advance(0.1) }
  expect spray.drops.is_empty() and spray.ripples.is_empty()
}
