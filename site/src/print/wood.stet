// Prints the branches. Every place on one comes from the rules' own teal, pink and bent.
import browser
import math { pi }
import ../branch { Along, Branch, Water, Wood, whole }
import ../tangle { Tangle }
import ./brood { Brood }
import ./press { Ink, Press }
import ./shapes { add_leaf, circle, line, tapered }
import ./spot { Spot, scatter }

const segments = 24
const leaves_per_branch = 5

// No wood, teal or pink, is printed further than this across or down from its branch's middle.
const branch_spread = 450.0

table girth(wood: Wood) -> F64 {
  :root  => 28.0
  :bough => 22.0
  :cane  => 14.0
  :twig  => 6.5
}

pub fn draw_teal(press: Press, tangle: Tangle) {
  for index, branch in tangle.branches {
    if not is_in_view(press, branch) { continue }
    press.fill(:teal_half, foliage(branch, index, along => teal(branch, along)))
    draw_limb(press, :teal, branch, whole, along => teal(branch, along))
  }
}

pub fn draw_pink(press: Press, tangle: Tangle, water: Water) {
  for index, branch in tangle.branches {
    if not is_in_view(press, branch) { continue }
    limit = branch.limit(water)
    press.fill(:pink_half, foliage(branch, index, along => pink(branch, along, water)))
    draw_limb(press, :pink, branch, limit, along => pink(branch, along, water))
    if limit < whole {
      press.pen.set_line_dash([1.0, 8.0])
      press.stroke(:pink, 3.0, line(spine(whole, along => pink(branch, along, water))))
      press.pen.set_line_dash(List<F64>())
    }
  }
}

// A branch with a chick on it takes both inks.
pub fn draw_bent(press: Press, tangle: Tangle, brood: Brood) {
  for index, branch in tangle.branches {
    if not brood.is_on(index) { continue }
    draw_limb(press, :both, branch, whole, along => brood.wood_at(tangle, index, along))
  }
}

// A branch that a chick has just let go of springs back, unless the other is holding it down.
pub fn draw_twangs(press: Press, tangle: Tangle, brood: Brood) {
  for bird in brood.birds() {
    earlier = bird.motion.let_go else continue
    grip = earlier.grip() else continue
    seconds = bird.motion.since_let_go
    if seconds > 0.9 or brood.is_on(grip.branch) { continue }
    branch = tangle.branches[grip.branch]
    share = (-6.0 * seconds).exp() * (22.0 * seconds).cos()
    draw_limb(press, :teal_half, branch, whole, along => {
      bent = Spot.from_point(branch.bent(along, grip.along, earlier.water))
      teal(branch, along).toward(bent, share)
    })
  }
}

fn teal(branch: Branch, along: Along) -> Spot { Spot.from_point(branch.teal(along)) }

fn pink(branch: Branch, along: Along, water: Water) -> Spot {
  Spot.from_point(branch.pink(along, water))
}

fn is_in_view(press: Press, branch: Branch) -> Bool {
  press.shows(Spot.from_point(branch.middle), branch_spread)
}

fn spine(end: Along, shape: fn(Along) -> Spot) -> List<Spot> {
  List.filled_by(segments + 1, index => shape(end * index / segments))
}

fn draw_limb(press: Press, ink: Ink, branch: Branch, end: Along, shape: fn(Along) -> Spot) {
  // The pink is cut thinner, so that a stout branch still looks teal under it.
  base_width = if ink == :pink { 3.5 + 0.36 * girth(branch.wood) } else { girth(branch.wood) }
  end_width = base_width * (1.0 - 0.55 * F64(end) / F64(whole))
  spots = spine(end, along => shape(along))
  press.fill(ink, tapered(spots, base_width, end_width))
  press.fill(ink, circle(spots[0], base_width * 0.52))
  press.fill(ink, circle(spots[segments], end_width * 0.62))
}

// The leaves hang below the branch, out of the chick's way.
fn foliage(branch: Branch, seed: Int, shape: fn(Along) -> Spot) -> Path2D {
  leaves = Path2D()
  if branch.wood == :root { return leaves }
  for index in 1..=leaves_per_branch {
    chance = scatter(seed * 31 + index)
    stalk = shape(index * 1700 + (chance * 900.0).to_int_clamped(0, 900))
    angle = pi / 2.0 - F64(branch.heading()) * (0.5 + chance * 0.7)
    length = 15.0 + girth(branch.wood) + chance * 14.0
    add_leaf(leaves, stalk, angle, length, 0.34)
    if chance > 0.45 {
      add_leaf(leaves, stalk, angle + F64(branch.heading()) * 0.8, length * 0.8, 0.34)
    }
  }

  leaves
}
