// Measures the page's bars and cards, to find what room they leave for the print. Their sizes
// depend on the font, and on how their text wraps.
import page
import ./print/camera { Framing, Rows }
import ./print/spot { Spot }

// These are the limits of the layouts that style.css calls "narrow" and "short".
const widest_narrow_window = 640.0
const tallest_short_window = 480.0

pub fn window_size() -> Spot {
  (width, height) = Window.size()
  Spot(F64(max(width, 1)), F64(max(height, 1)))
}

// The title's card takes the bottom of a narrow window, and the left of any other.
pub fn for_title(screen: Spot) -> Framing {
  if screen.x <= widest_narrow_window { return :chick_above_title }
  :chick_beside_title(right_edge(".title"))
}

pub fn for_climb(screen: Spot) -> Framing { :chick(between_bars(screen)) }

// In a short window the bars go down the left, and the map has the rest if that's over half.
pub fn for_map(screen: Spot) -> Framing {
  if screen.y <= tallest_short_window {
    edge = right_edge(".top-bar")
    if edge < screen.x / 2.0 { return :map_beside_bars(edge) }
  }

  :map(between_bars(screen))
}

// In the frame in which a climb ends, its card isn't on the page yet. A showing never has one.
pub fn for_ending(screen: Spot) -> Framing {
  :nest(between_bars(screen), page.rect(".verdict")?.x else 0.0)
}

// A hint may float free of the bottom bar, and reach higher than it does.
fn between_bars(screen: Spot) -> Rows {
  below = [".bottom-bar", ".bottom-bar .slip"].filter_map(selector => page.rect(selector)?.y)
  Rows {
    top: page.rect(".top-bar").map(bar => bar.y + bar.height) else 0.0,
    bottom: below.min() else screen.y,
  }
}

fn right_edge(selector: Str) -> F64 { page.rect(selector).map(box => box.x + box.width) else 0.0 }
