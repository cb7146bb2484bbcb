import random
import ./branch { sodden }
import ./plan { Percent, Plan }
import ./scout { find_route }
import ./storeys { Storey, middles }
import ./tangle { Tangle }
import ./thicket { Thicket }

// For each branch in a storey, the branches that its tip meets as the chick dries, in order.
// They're numbered from the storey's first branch.
fn ways_on(tangle: Tangle, first: Size, count: Size) -> List<List<Int>> {
  List.filled_by(count, index => {
    var met = List<Int>()
    for drips in 0..=sodden by 100 {
      hold = tangle.way_on(first + index, sodden - drips) else continue
      if not met.has(hold.branch - first) { met.push(hold.branch - first) }
    }

    met
  })
}

table as_drawn(storey: Storey) -> List<List<Int>> {
  :cane_bank or :twig_bank => [[1], [2], [3]]
  :both_banks              => [[1], [4], [3], [4], [5]]
  :two_ways                => [[1, 2], [2], [3]]
  :second_bath             => [[3], [2], [4], [4], [5]]
  :needless_bath           => [[1], [4], [3], [4], [5]]
  :lift                    => [[1, 2], [], [3]]
  :halfway                 => [[1], [2], [3], [4]]
  :relay                   => [[1], [2], [3], [4], [5]]
  :crown                   => [[]]
  else                     => panic("deep_storeys.tests has the deep ones")
}

fn expect_as_drawn(plan: Plan) {
  tangle = plan.grow()
  var first: Size = 0
  for storey in plan.storeys {
    count = storey.branches().size
    expect ways_on(tangle, first, count) == as_drawn(storey)
    first += count
  }
}

// Each pair of middle pieces, either way round, at each extreme of width and of height.
fn extreme_pair() -> Plan {
  Plan {
    storeys: [:both_banks, middles[each(0..middles.size)], middles[each(0..middles.size)]],
    is_mirrored: each(false, true),
    width: each(92, 108),
    height: each(92, 108),
  }
}

test "two storeys keep their crossings and gain none, however they're stacked and stretched" {
  set_time_limit(120s)
  expect_as_drawn(extreme_pair())
}

test "two storeys make a thicket, however they're stacked and stretched" {
  set_time_limit(120s)
  expect Thicket.from_tangle(extreme_pair().grow()) is not none
}

test "a tall stack keeps its crossings and makes a thicket, at any stretch" (
  seed: Int,
  is_mirrored: Bool,
  width: Percent,
  height: Percent,
) {
  set_time_limit(120s)
  var rng = random.new(seed)
  plan = Plan { storeys: [Storey.both_banks] + rng.sample(middles, 5), is_mirrored, width, height }
  expect_as_drawn(plan)
  expect Thicket.from_tangle(plan.grow()) is not none
}

test "a stout branch that leads on does so at any weight" {
  set_time_limit(120s)
  tangle = extreme_pair().grow()
  for index, branch in tangle.branches {
    if branch.wood is :cane | :twig { continue }
    expect tangle.way_on(index, 0)?.branch == tangle.way_on(index, sodden)?.branch
  }
}

test "the quick way through the second bath is by its leaf, even for a dry chick" {
  leafy = Plan { storeys: [:twig_bank, :second_bath] }.grow()
  bare = Tangle { branches: leafy.branches.map(branch => Branch { ..branch, leaf: none }) }
  with_leaf = find_route(leafy, 30) else panic("no route by the leaf")
  without = find_route(bare, 30) else panic("no route by the twigs")
  expect with_leaf.ticks() < without.ticks()
}
