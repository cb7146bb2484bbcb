import ./address { Address, Series }
import ./branch { sodden }
import ./chick { Steer, start }
import ./climb { Climb }
import ./course { ThicketNumber }
import ./kinds { Kind }
import ./point { Point, pixel }
import ./scout { find_route }
import ./tangle { Tangle }
import ./thicket { Thicket }

fn grow(number: ThicketNumber) -> Thicket { Address.deep(number).grow() }

// A way, as it turns out when it's climbed: each branch that it's on, and every tenth footfall.
data Way { ticks: Int, branches: Set<Int>, path: List<Point> }

fn climbed(thicket: Thicket, kind: Kind) -> Way {
  var climb = Climb(thicket), branches = Set<Int>(), path = List<Point>()
  route = thicket.way(kind)
  while climb.outcome() == :climbing {
    _ = climb.tick(route.steer_at(climb.ticks))
    grip = climb.chick.grip() else continue
    branches.add(grip.branch)
    if climb.ticks % 10 == 0 { path.push(climb.chick.feet(thicket.tangle)) }
  }

  expect (climb.outcome(), climb.kind(), climb.falls) == (:home, kind, 0)
  Way { ticks: climb.ticks, branches, path }
}

fn leads_only_to(tangle: Tangle, tip: Size, way: Way, other: Way) -> Bool {
  for water in 0..=sodden by 100 {
    hold = tangle.way_on(tip, water) else continue
    if way.branches.has(hold.branch) and not other.branches.has(hold.branch) { return true }
  }

  false
}

// On a 390x700 map, the tallest thicket has about 5.7 of its pixels to one of the window's. So this
// is at least 20 pixels there, which is more than a ring is across.
const well_apart = 115 * pixel

fn expect_deep(thicket: Thicket) {
  tangle = thicket.tangle
  (wet, dry, mixed) = (climbed(thicket, :wet), climbed(thicket, :dry), climbed(thicket, :mixed))
  expect tangle.nest().y >= Address.on_riverbank(4).grow().tangle.nest().y
  expect mixed.ticks == thicket.route.ticks()
  for (way, other) in [(wet, dry), (dry, wet)] {
    expect 10 * mixed.ticks <= 9 * way.ticks and thicket.dusk > 3 * way.ticks
    var shared = 0
    for branch in way.branches {
      if other.branches.has(branch) { shared += 1 }
    }

    expect 4 * shared <= way.branches.size
    apart = way.path.count(here => other.path.all(there => here.distance(there) >= well_apart))
    expect 3 * apart >= 2 * way.path.size
  }

  forks = List.filled_by(
    tangle.branches.size,
    tip => leads_only_to(tangle, tip, wet, dry) and leads_only_to(tangle, tip, dry, wet),
  )
  expect forks.count(is_fork => is_fork) >= 2
}

test "Deep 1 to Deep 53 each have all that a deep thicket must, and none needs the spare" {
  set_time_limit(120s)
  number = each(1..=53)
  thicket = grow(number)
  expect thicket.tangle == thickets.plan(number).grow()
  expect_deep(thicket)
}

test "so does a deep thicket however far down the river" (number: ThicketNumber) {
  set_time_limit(120s)
  thicket = grow(number)
  expect thicket.tangle == thickets.plan(number).grow()
  expect_deep(thicket)
}

fn wild_layouts() -> List<List<Storey>> {
  var layouts = List<List<Storey>>()
  for seed in 1..=3000 {
    if not layouts.has(wild_plan(seed).storeys) { layouts.push(wild_plan(seed).storeys) }
  }

  layouts
}

test "so does each of the 90 wild layouts, at the least and the most stretched" {
  set_time_limit(120s)
  layouts = wild_layouts()
  expect layouts.size == 90
  (width, height) = each((100, 100), (108, 92))
  tangle = Plan { storeys: layouts[each(0..90)], width, height }.grow()
  expect_deep(Thicket.deep_from_tangle(tangle) else panic("a way is missing"))
}

test "a plan that isn't deep opens as the spare deep thicket" {
  thicket = Series.deep.thicket_or_spare(Address.on_riverbank(1).grow().tangle)
  expect thicket.tangle == thickets.spare.grow()
  expect_deep(thicket)
}

test "the first 50 wild ones have 25 layouts or more, and the wet way and the dry each win in 10" {
  set_time_limit(120s)
  layouts = Set.of(List.filled_by(50, index => thickets.plan(index + 4).storeys))
  leads = List.filled_by(50, index => {
    thicket = grow(index + 4)
    thicket.way(:dry).ticks() - thicket.way(:wet).ticks()
  })

  expect layouts.size >= 25
  expect leads.count(lead => lead > 0) >= 10 and leads.count(lead => lead < 0) >= 10
}

test "each hand-drawn one takes the sister longer than the last" {
  expect grow(1).route.ticks() < grow(2).route.ticks() < grow(3).route.ticks()
}

test "someone who takes a second over every turn can climb each hand-drawn one by any way" {
  set_time_limit(120s)
  (thicket, kind) = (grow(each(1..=3)), Kind.all[each(0..3)])
  route = find_route(thicket.tangle, 120, kind: kind) else panic("no route")
  expect route.replay(thicket.tangle).is_home_without_fall(kind)
    and route.ticks() < thicket.dusk / 2
}

// Whether a chick gets home that only heads for each tip, and shakes while it would teeter there.
fn gets_home_heedlessly(thicket: Thicket, first_stroke: Steer) -> Bool {
  var chick = start
  for _ in 1..thicket.dusk {
    heading = chick.grip().map(grip => thicket.tangle.branches[grip.branch].heading())
    outward: Steer = if (heading else first_stroke.direction) > 0 { :right } else { :left }
    next = chick.step(thicket.tangle, outward)
    if next.is_teetering() and chick.water == 0 { return false }
    chick = if next.is_teetering() { chick.step(thicket.tangle, :shake) } else { next }
    if chick.place == :nest { return true }
  }

  false
}

test "just heading for each tip gets a chick up the first thicket, but up no deep one" {
  set_time_limit(120s)
  expect gets_home_heedlessly(Address.on_riverbank(1).grow(), :right)
  thicket = grow(each(1..=53))
  expect [Steer.left, Steer.right].all(stroke => not gets_home_heedlessly(thicket, stroke))
}
