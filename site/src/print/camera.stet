// Which part of the print the window shows.
import ./spot { Spot }

// `zoom` is how many of the window's pixels there are to one of the print's.
pub data Camera { center: Spot = Spot {}, zoom: F64 = 1.0 }

// Frames the chick low in the window, with the whole of the next storey above it.
pub fn Camera.following(chick: Spot, screen: Spot) -> Camera {
  zoom = min(screen.x / 720.0, screen.y / 860.0)
  seen = screen / zoom
  slack = max(590.0 - seen.x / 2.0, 0.0)
  Camera {
    center: Spot((chick.x * 0.7).clamp(-slack, slack), min(chick.y - 120.0, -seen.y * 0.24)),
    zoom,
  }
}

pub fn Camera.toward(self, other: Camera, share: F64) -> Camera {
  Camera { center: @center.toward(other.center, share), zoom: @zoom + (other.zoom - @zoom) * share }
}

pub fn Camera.on_screen(self, spot: Spot, screen: Spot) -> Spot {
  (spot - @center) * @zoom + screen / 2.0
}

test "the chick is always in the window" {
  screen = each(Spot(320.0, 640.0), Spot(844.0, 390.0), Spot(2560.0, 1080.0))
  chick = Spot(each(-560.0, 0.0, 560.0), each(0.0, -2500.0))
  seen = Camera.following(chick, screen).on_screen(chick, screen)
  expect 0.0 < seen.x < screen.x and screen.y * 0.5 < seen.y < screen.y * 0.8
}
