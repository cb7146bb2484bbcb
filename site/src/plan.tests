import ./branch { Water, sodden }
import ./scout { find_route }
import ./storeys { middles }

// For each branch in a storey, the branches that its tip meets as the chick dries, in order.
// They're numbered from the storey's first branch.
fn ways_on(tangle: Tangle, first: Size, count: Size) -> List<List<Int>> {
  List.filled_by(count, index => {
    var met = List<Int>()
    for drips in 0..=sodden by 100 {
      hold = tangle.way_on(first + index, sodden - drips) else continue
      if not met.has(hold.branch - first) { met.push(hold.branch - first) }
    }

    met
  })
}

table as_drawn(storey: Storey) -> List<List<Int>> {
  :cane_bank or :twig_bank => [[1], [2], [3]]
  :both_banks              => [[1], [4], [3], [4], [5]]
  :two_ways                => [[1, 2], [2], [3]]
  :second_bath             => [[3], [2], [4], [4], [5]]
  :needless_bath           => [[1], [4], [3], [4], [5]]
  :lift                    => [[1, 2], [], [3]]
  :halfway                 => [[1], [2], [3], [4]]
  :relay                   => [[1], [2], [3], [4], [5]]
  :crown                   => [[]]
}

test "two storeys keep their crossings and gain none, however they're stacked and stretched" {
  storeys = [Storey.both_banks, middles[each(0..6)], middles[each(0..6)]]
  stretch: Percent = each(92, 108)
  tangle = Plan { storeys, width: stretch, height: stretch }.grow()
  var first: Size = 0
  for storey in storeys {
    count = storey.branches().size
    expect ways_on(tangle, first, count) == as_drawn(storey)
    first += count
  }
}

test "a stout branch that leads on does so at any weight" {
  storeys = [Storey.both_banks, middles[each(0..6)], middles[each(0..6)]]
  tangle = Plan { storeys, width: 108, height: 108 }.grow()
  for index, branch in tangle.branches {
    if branch.wood is :cane | :twig { continue }
    expect tangle.way_on(index, 0)?.branch == tangle.way_on(index, sodden)?.branch
  }
}

test "the quick way through the second bath is by its leaf, even for a dry chick" {
  leafy = Plan { storeys: [:twig_bank, :second_bath] }.grow()
  bare = Tangle { branches: leafy.branches.map(branch => Branch { ..branch, leaf: none }) }
  with_leaf = find_route(leafy, 30) else panic("no route by the leaf")
  without = find_route(bare, 30) else panic("no route by the twigs")
  expect with_leaf.ticks() < without.ticks()
}
