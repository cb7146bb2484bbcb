// Which part of the print the window shows.
import ./spot { Area, Spot }

// What's framed keeps this far from the window's sides, and from the bars with their shadows.
const margin = 6.0

// No branch is further than this from the middle of the river.
pub const half_width = 590.0

// `zoom` is how many of the window's pixels there are to one of the print's.
pub data Camera { center: Spot = Spot {}, zoom: F64 = 1.0 }

// The rows of the window that the page's bars leave uncovered, in pixels from its top.
pub data Rows { top: F64, bottom: F64 }

// What the camera shows, and where the page leaves room for it. An edge is in the window's pixels.
pub type Framing =
  | chick(between: Rows)
  | chick_beside_title(right_edge: F64)
  | chick_above_title
  | map(between: Rows)
  | map_beside_bars(right_edge: F64)
  | nest(between: Rows, card_left_edge: F64)

// `chick` is where the player's feet are, and `family` is the nest and those who are round it.
pub fn Framing.camera(self, chick: Spot, nest: Spot, family: Area, screen: Spot) -> Camera {
  match self {
    :chick(between) => Camera.following(chick, screen).uncovering(chick, screen, between.bottom)
    :chick_beside_title(edge) => Camera.clear_of_title(chick, screen, Spot(edge, 0.0))
    :chick_above_title => Camera.clear_of_title(chick, screen, Spot(0.0, screen.y * 0.45))
    :map(between) => Camera.map_between_bars(nest, family, screen, between)
    :map_beside_bars(edge) => Camera.map_beside_bars(nest, family, screen, edge)
    :nest(between, card_edge) => Camera.on_nest(nest, family, screen, between, card_edge)
  }
}

// Frames the chick low in the window, with the whole of the next storey above it.
pub fn Camera.following(chick: Spot, screen: Spot) -> Camera {
  zoom = min(screen.x / 720.0, screen.y / 860.0)
  seen = screen / zoom
  slack = max(half_width - seen.x / 2.0, 0.0)
  Camera {
    center: Spot((chick.x * 0.7).clamp(-slack, slack), min(chick.y - 150.0, -seen.y * 0.24)),
    zoom,
  }
}

// Looks lower if the bottom bar would hide the chick, or what it's standing on.
fn Camera.uncovering(self, chick: Spot, screen: Spot, bar_top: F64) -> Camera {
  hidden = @on_screen(chick + Spot(0.0, 30.0), screen).y - bar_top
  Camera { ..self, center: @center + Spot(0.0, max(hidden, 0.0) / @zoom) }
}

// The title's card takes `card.x` from the left of the window, and `card.y` from its bottom.
fn Camera.clear_of_title(chick: Spot, screen: Spot, card: Spot) -> Camera {
  camera = Camera.following(chick, screen - card)
  Camera { ..camera, center: camera.center + Spot(-card.x, card.y) / (2.0 * camera.zoom) }
}

// This leaves room for the bar at the top of the window, and the buttons at the bottom.
fn Camera.map_between_bars(nest: Spot, family: Area, screen: Spot, between: Rows) -> Camera {
  height = map_height(nest)
  zoom = min(screen.x / 1200.0, screen.y * 0.76 / height)
  down_to_river = Area { ..family, bottom_right: Spot(family.bottom_right.x, height * 0.03) }
  room = between.right_of(0.0, screen)
  Camera { center: Spot(0.0, -height * 0.47), zoom }.showing(down_to_river, room, screen)
}

// The thicket fills the rest of the window.
fn Camera.map_beside_bars(nest: Spot, family: Area, screen: Spot, edge: F64) -> Camera {
  height = map_height(nest)
  thicket = Area {
    top_left: Spot(-half_width, family.top_left.y),
    bottom_right: Spot(half_width, height * 0.03),
  }

  room = Rows { top: 0.0, bottom: screen.y }.right_of(edge, screen)
  Camera { center: Spot(0.0, -height * 0.5) }.showing(thicket, room, screen)
}

// From the river up to the parents' crests.
fn map_height(nest: Spot) -> F64 { 170.0 - nest.y }

// The family goes above their verdict, or beside it if they'd be bigger there.
fn Camera.on_nest(nest: Spot, family: Area, screen: Spot, between: Rows, card_edge: F64) -> Camera {
  above = between.right_of(0.0, screen)
  beside = Area { ..above, bottom_right: Spot(card_edge - margin, screen.y) }
  zoom = min(screen.x / 680.0, screen.y / 520.0)
  room = if min(zoom_to_fit(family, beside), zoom) > zoom_to_fit(family, above) {
    beside
  } else {
    above
  }

  Camera { center: nest + Spot(0.0, 0.02 * screen.y / zoom), zoom }.showing(family, room, screen)
}

// Backs away and moves over, by as little as will bring a part of the print into a part of the
// window.
fn Camera.showing(self, subject: Area, room: Area, screen: Spot) -> Camera {
  zoom = min(@zoom, zoom_to_fit(subject, room))
  least = subject.bottom_right - (room.bottom_right - screen / 2.0) / zoom
  most = subject.top_left - (room.top_left - screen / 2.0) / zoom
  Camera {
    center: Spot(min(max(@center.x, least.x), most.x), min(max(@center.y, least.y), most.y)),
    zoom,
  }
}

// In a window that the bars fill, the print still has to have a size.
fn zoom_to_fit(subject: Area, room: Area) -> F64 {
  min(max(room.size().x, 40.0) / subject.size().x, max(room.size().y, 40.0) / subject.size().y)
}

// The part of these rows that's right of `edge`, less a margin all round.
fn Rows.right_of(self, edge: F64, screen: Spot) -> Area {
  Area {
    top_left: Spot(edge + margin, @top + margin),
    bottom_right: Spot(screen.x - margin, @bottom - margin),
  }
}

pub fn Camera.toward(self, other: Camera, share: F64) -> Camera {
  Camera { center: @center.toward(other.center, share), zoom: @zoom + (other.zoom - @zoom) * share }
}

pub fn Camera.on_screen(self, spot: Spot, screen: Spot) -> Spot {
  (spot - @center) * @zoom + screen / 2.0
}

test "the chick is always in the window" {
  screen = each(Spot(320.0, 640.0), Spot(844.0, 390.0), Spot(2560.0, 1080.0))
  chick = Spot(each(-560.0, 0.0, 560.0), each(0.0, -2500.0))
  seen = Camera.following(chick, screen).on_screen(chick, screen)
  expect 0.0 < seen.x < screen.x and screen.y * 0.5 < seen.y < screen.y * 0.8
}
