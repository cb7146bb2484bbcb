// Helpers for the tests that read the canvas.
import test_tabs { BrowserTab, css }

pub type Seen = paper | teal | pink | dark

// x and y are from the window's top left corner. A faint tint counts as paper.
pub fn ink_in_window(tab: BrowserTab, x: F64, y: F64) -> Seen {
  color = tab.color_at(css("canvas"), x, y)
  if color.r > 128 {
    return if color.g > 160 { :paper } else { :pink }
  }

  if color.g > 115 { :teal } else { :dark }
}
