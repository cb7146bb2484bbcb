// Steers the page's chick by a route, to the very tick.
import test_tabs { BrowserTab, wait }
import ../chick { Steer }
import ../route { Route }

// `owed` is the part of a tick that the page's frames have left over, in hundredths.
pub type Pilot { pub readonly tab: BrowserTab, owed: Int = 0 }

// Call this as soon as a thicket has been opened. It waits for the chick to land, and then leaves
// the page an odd part of a tick, so that no later frame ends just where a tick does.
pub fn Pilot.new(tab: BrowserTab) -> Pilot {
  tab.resize(390, 700, pixel_ratio: 0.25)
  wait(6s)
  var pilot = Pilot { tab }
  _ = pilot.pass_frame(1)
  pilot
}

// Returns how many ticks the frame had.
fn Pilot.pass_frame(edit self, milliseconds: Int) -> Int {
  @tab.set_frame_rate(1000 / milliseconds)
  wait(Duration.from_ms(milliseconds))
  @tab.set_frame_rate(10)
  ticks = (@owed + 12 * milliseconds) / 100
  @owed = (@owed + 12 * milliseconds) % 100
  ticks
}

pub fn Pilot.hold(edit self, steer: Steer, ticks: Int) {
  key = if steer == :shake { "down" } else { steer.name }
  if steer != :stay { @tab.key_down(key) }
  wait(100ms * (ticks / 12))
  var left = ticks % 12
  while left > 0 {
    left -= @pass_frame(if left >= 3 { 25 } else { 5 })
  }

  if steer != :stay { @tab.key_up(key) }
}

// Steers as the route does, from one of its ticks up to another.
pub fn Pilot.follow(edit self, route: Route, from: Int = 0, until: Int? = none) {
  var at = from
  end = until else route.ticks()
  while at < end {
    var next = at + 1
    while next < end and route.steer_at(next) == route.steer_at(at) { next += 1 }
    @hold(route.steer_at(at), next - at)
    at = next
  }
}

pub fn go_deeper(tab: BrowserTab) -> Pilot {
  tab.click("Go deeper")
  Pilot(tab)
}
