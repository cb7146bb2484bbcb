// Which part of the print the window shows.
import ./spot { Area, Spot }

// style.css changes its layout at the same width.
const narrowest_wide_window = 640.0

// What's framed keeps this far from the window's sides, and from the bars with their shadows.
const margin = 6.0

// No branch is further than this from the middle of the river.
pub const half_width = 590.0

// `zoom` is how many of the window's pixels there are to one of the print's.
pub data Camera { center: Spot = Spot {}, zoom: F64 = 1.0 }

// The rows of the window that the page's bars leave uncovered, in pixels from its top. A closing
// card also leaves the columns up to `card_left`. The title, or bars that have moved aside, cover
// those up to `left`.
pub data Clearing { top: F64, bottom: F64, left: F64 = 0.0, card_left: F64 = 0.0 }

// Frames the chick low in the window, with the whole of the next storey above it.
pub fn Camera.following(chick: Spot, screen: Spot) -> Camera {
  zoom = min(screen.x / 720.0, screen.y / 860.0)
  seen = screen / zoom
  slack = max(half_width - seen.x / 2.0, 0.0)
  Camera {
    center: Spot((chick.x * 0.7).clamp(-slack, slack), min(chick.y - 150.0, -seen.y * 0.24)),
    zoom,
  }
}

// Looks lower if the bottom bar would hide the chick, or what it's standing on.
pub fn Camera.uncovering(self, chick: Spot, screen: Spot, clearing: Clearing) -> Camera {
  hidden = @on_screen(chick + Spot(0.0, 30.0), screen).y - clearing.bottom
  Camera { ..self, center: @center + Spot(0.0, max(hidden, 0.0) / @zoom) }
}

// The title's card takes the left of a wide window, and the bottom of a narrow one.
pub fn Camera.beside_title(chick: Spot, screen: Spot, clearing: Clearing) -> Camera {
  card = if screen.x > narrowest_wide_window {
    Spot(clearing.left, 0.0)
  } else {
    Spot(0.0, screen.y * 0.45)
  }

  camera = Camera.following(chick, screen - card)
  Camera { ..camera, center: camera.center + Spot(-card.x, card.y) / (2.0 * camera.zoom) }
}

// This leaves room for the bar at the top of the window, and the buttons at the bottom. If they
// have moved aside, the thicket fills the rest of the window.
pub fn Camera.whole_thicket(nest: Spot, family: Area, screen: Spot, clearing: Clearing) -> Camera {
  height = 170.0 - nest.y
  if clearing.left > 0.0 {
    thicket = Area {
      top_left: Spot(-half_width, family.top_left.y),
      bottom_right: Spot(half_width, height * 0.03),
    }

    return Camera { center: Spot(0.0, -height * 0.5) }.showing(
      thicket,
      clearing.between_bars(screen),
      screen,
    )
  }

  zoom = min(screen.x / 1200.0, screen.y * 0.76 / height)
  down_to_river = Area { ..family, bottom_right: Spot(family.bottom_right.x, height * 0.03) }
  Camera { center: Spot(0.0, -height * 0.47), zoom }.showing(
    down_to_river,
    clearing.between_bars(screen),
    screen,
  )
}

// The family goes above their verdict, or beside it if they'd be bigger there.
pub fn Camera.on_nest(nest: Spot, family: Area, screen: Spot, clearing: Clearing) -> Camera {
  above = clearing.between_bars(screen)
  beside = Area { ..above, bottom_right: Spot(clearing.card_left - margin, screen.y) }
  zoom = min(screen.x / 680.0, screen.y / 520.0)
  room = if min(zoom_to_fit(family, beside), zoom) > zoom_to_fit(family, above) {
    beside
  } else {
    above
  }

  Camera { center: nest + Spot(0.0, 0.02 * screen.y / zoom), zoom }.showing(family, room, screen)
}

// Backs away and moves over, by as little as will bring a part of the print into a part of the
// window.
fn Camera.showing(self, subject: Area, room: Area, screen: Spot) -> Camera {
  zoom = min(@zoom, zoom_to_fit(subject, room))
  least = subject.bottom_right - (room.bottom_right - screen / 2.0) / zoom
  most = subject.top_left - (room.top_left - screen / 2.0) / zoom
  Camera {
    center: Spot(min(max(@center.x, least.x), most.x), min(max(@center.y, least.y), most.y)),
    zoom,
  }
}

// In a window that the bars fill, the print still has to have a size.
fn zoom_to_fit(subject: Area, room: Area) -> F64 {
  min(max(room.size().x, 40.0) / subject.size().x, max(room.size().y, 40.0) / subject.size().y)
}

fn Clearing.between_bars(self, screen: Spot) -> Area {
  Area {
    top_left: Spot(@left + margin, @top + margin),
    bottom_right: Spot(screen.x - margin, @bottom - margin),
  }
}

pub fn Camera.toward(self, other: Camera, share: F64) -> Camera {
  Camera { center: @center.toward(other.center, share), zoom: @zoom + (other.zoom - @zoom) * share }
}

pub fn Camera.on_screen(self, spot: Spot, screen: Spot) -> Spot {
  (spot - @center) * @zoom + screen / 2.0
}

test "the chick is always in the window" {
  screen = each(Spot(320.0, 640.0), Spot(844.0, 390.0), Spot(2560.0, 1080.0))
  chick = Spot(each(-560.0, 0.0, 560.0), each(0.0, -2500.0))
  seen = Camera.following(chick, screen).on_screen(chick, screen)
  expect 0.0 < seen.x < screen.x and screen.y * 0.5 < seen.y < screen.y * 0.8
}
