import ./branch { sodden }
import ./plan { Plan }
import ./storeys { Storey, dry_middles, wet_middles }
import ./tangle { Tangle }
import ./traps

// Where a tip leads: to a branch of its own storey, or to one that starts the next.
type Landing = own(Int) | wet_arm | dry_arm | crown

// For each branch in a storey, what its tip meets as the chick dries, in order.
table as_drawn(storey: Storey) -> List<List<Landing>> {
  :split_bank  => [[:own(1)], fork, [:own(3)], [:dry_arm]]
  :waterspout  => [[:own(1)], fork, [:own(3)], [:own(4)], [:own(5)], fork]
  :swag        => [[:own(1)], [:own(2)], [:own(3)], [:dry_arm], [:own(5)], [:own(6)], fork]
  :stairs      => [[:own(1)], [:own(2)], fork, [:own(4)], [:own(5)], [:own(6)], [:dry_arm]]
  :backtrack   => [[:own(1)], fork, [:own(3)], [:own(4)], [:own(5)], fork]
  :false_floor => [[:own(1)], [:own(2), :own(3)], [], [:own(4)], fork, [:own(6)], fork]
  :cloudburst  => [[:own(1)], [:own(2)], [:own(3)], fork, [:own(5)], [:own(6)], fork]
  :wet_top     => [[:own(1)], [:own(2)], [:crown], [:own(4)], [:crown]]
  :dry_top     => [[:own(1)], [:crown], [:own(3)], [:crown]]
  else         => panic("riverbank_storeys.tests has the others")
}

const fork: List<Landing> = [:wet_arm, :dry_arm]

fn landing(tangle: Tangle, branch: Int, first: Int, count: Int) -> Landing {
  if branch < first + count { return :own(branch - first) }
  if branch == tangle.nest_branch() { return :crown }
  if tangle.branches[branch].wood == :twig { :dry_arm } else { :wet_arm }
}

// Hints look for a crossing at every 100 of water, so that's as often as this looks.
fn landings(tangle: Tangle, first: Size, count: Size) -> List<List<Landing>> {
  List.filled_by(count, index => {
    var met = List<Landing>()
    for drips in 0..=sodden by 100 {
      hold = tangle.way_on(first + index, sodden - drips) else continue
      found = landing(tangle, hold.branch, first, count)
      if not met.has(found) { met.push(found) }
    }

    met
  })
}

// Each pair of middle pieces, under each top, at each extreme of width and of height.
fn extreme_pair() -> Plan {
  middles = wet_middles + dry_middles
  Plan {
    storeys: [
      :split_bank,
      middles[each(0..6)],
      middles[each(0..6)],
      each(Storey.wet_top, Storey.dry_top),
    ],
    width: each(92, 108),
    height: each(92, 108),
  }
}

test "two deep storeys keep their crossings and gain none, however they're stacked and stretched" {
  set_time_limit(120s)
  plan = extreme_pair()
  tangle = plan.grow()
  var first: Size = 0
  for storey in plan.storeys {
    count = storey.branches().size
    expect landings(tangle, first, count) == as_drawn(storey)

    // A bone dry chick can't wait to get lighter, so a dry arm has to be open to it.
    for index, drawn in as_drawn(storey) {
      if drawn.has(:dry_arm) or tangle.branches[first + index].wood == :twig {
        expect tangle.way_on(first + index, 0) is not none
      }
    }

    first += count
  }

  expect traps.leads_onward(tangle)
}
