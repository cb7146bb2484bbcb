// A thicket is a tangle that's known to have a way home before dusk, and no trap. The page plays
// nothing else.
import ./chick { ticks_per_second }
import ./kinds { Kind }
import ./route { Route }
import ./scout
import ./tangle { Tangle }
import ./traps

// The route pauses for a quarter of a second at each turn, so a sharp player can beat it.
const hesitation = ticks_per_second / 4

// A deep thicket has these as well as the sister's route, which is its mixed way.
data OtherWays { wet: Route, dry: Route }

pub type Thicket {
  pub readonly tangle: Tangle,
  pub readonly route: Route,
  other_ways: OtherWays? = none,
  // How many ticks of daylight a climb gets.
  pub readonly dusk: Int,
  // `Tangle.is_steady` for each branch, since that's too slow to ask in every frame.
  pub readonly steady_tips: List<Bool>,
}
  claim @route.gets_home_on_last_tick(@tangle)
  claim 3 * @route.ticks() < @dusk
  claim traps.leads_onward(@tangle)
  claim traps.has_roots_in_river(@tangle)
  claim if @other_ways is some(ways) {
    ways.wet.replay(@tangle).is_home_without_fall(:wet)
      and ways.dry.replay(@tangle).is_home_without_fall(:dry)
      and @route.replay(@tangle).is_home_without_fall(:mixed)
  }
  claim if @other_ways is some(ways) {
    10 * @route.ticks() <= 9 * min(ways.wet.ticks(), ways.dry.ticks())
      and 3 * max(ways.wet.ticks(), ways.dry.ticks()) < @dusk
  }

// Returns none if no way home can be found, if its rings might lead round in a circle, or if a hint
// might lead to a root that can't be climbed.
pub fn Thicket.from_tangle(take tangle: Tangle) -> Thicket? {
  if not traps.leads_onward(tangle) or not traps.has_roots_in_river(tangle) { return none }
  route = try scout.find_route(tangle, hesitation)
  replay = route.replay(tangle)
  if not replay.is_home or replay.was_home_early { return none }
  steady_tips = List.filled_by(tangle.branches.size, branch => tangle.is_steady(branch))
  Thicket { dusk: daylight_for(route.ticks()), tangle, route, steady_tips }
}

// Also returns none unless there's a way home of each kind, and the mixed one is clearly quickest.
pub fn Thicket.deep_from_tangle(take tangle: Tangle) -> Thicket? {
  claim if result is some(thicket) { thicket.is_deep() }

  thicket = try Thicket.from_tangle(tangle)
  mixed = thicket.route
  wet = try scout.find_route(tangle, hesitation, kind: :wet)
  dry = try scout.find_route(tangle, hesitation, kind: :dry)
  if not wet.replay(tangle).is_home_without_fall(:wet) { return none }
  if not dry.replay(tangle).is_home_without_fall(:dry) { return none }
  if not mixed.replay(tangle).is_home_without_fall(:mixed) { return none }
  if 10 * mixed.ticks() > 9 * min(wet.ticks(), dry.ticks()) { return none }
  dusk = daylight_for(max(wet.ticks(), dry.ticks()))
  Thicket { ..thicket, other_ways: OtherWays { wet, dry }, dusk }
}

pub fn Thicket.is_deep(self) -> Bool { @other_ways is not none }

// A thicket that isn't deep has only the sister's route to show.
pub fn Thicket.way(self, kind: Kind) -> read Route {
  match (@other_ways, kind) {
    (some(ways), :wet) => ways.wet
    (some(ways), :dry) => ways.dry
    else => @route
  }
}

// This leaves time to stop and think, and to fall once or twice. It's a round number of seconds.
fn daylight_for(route_ticks: Int) -> Int {
  ten_seconds = 10 * ticks_per_second
  ((3 * route_ticks).ceil_div(ten_seconds) + 3) * ten_seconds
}
