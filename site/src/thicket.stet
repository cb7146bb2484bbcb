// A thicket is a tangle that's known to have a way home before dusk, and no trap. The page plays
// nothing else.
import ./chick { ticks_per_second }
import ./route { Route }
import ./scout
import ./tangle { Tangle }
import ./traps

// The route pauses for a quarter of a second at each turn, so a sharp player can beat it.
const hesitation = ticks_per_second / 4

pub type Thicket {
  pub readonly tangle: Tangle,
  pub readonly route: Route,
  // How many ticks of daylight a climb gets.
  pub readonly dusk: Int,
}
  claim @route.leads_home(@tangle)
  claim 3 * @route.ticks() < @dusk
  claim traps.leads_onward(@tangle)
  claim traps.has_roots_in_river(@tangle)

// Returns none if no way home can be found, if its rings might lead round in a circle, or if a hint
// might lead to a root that can't be climbed.
pub fn Thicket.from_tangle(take tangle: Tangle) -> Thicket? {
  if not traps.leads_onward(tangle) or not traps.has_roots_in_river(tangle) { return none }
  route = try scout.find_route(tangle, hesitation)
  if not route.leads_home(tangle) { return none }
  Thicket { dusk: daylight_for(route.ticks()), tangle, route }
}

// This leaves time to stop and think, and to fall once or twice. It's a round number of seconds.
fn daylight_for(route_ticks: Int) -> Int {
  ten_seconds = 10 * ticks_per_second
  ((3 * route_ticks).ceil_div(ten_seconds) + 3) * ten_seconds
}
