// Prints the sky and the river.
import browser
import ./press { Press }
import ./shapes { circle, line }
import ./spot { Spot, scatter }

// The sun sinks down the window and the sky flushes, as `lateness` goes from 0 to 1 at dusk.
pub fn draw_sky(press: Press, lateness: F64) {
  size = press.bottom_right - press.top_left
  radius = min(size.x, size.y) * 0.15
  sun = press.top_left + Spot(size.x * 0.72, size.y * (0.27 + 0.85 * lateness))
  press.fill(:pink_faint, circle(sun, radius))
  press.fill(:pink_faint, circle(sun, radius * 0.78))
  for band in 1..=2 {
    edge = press.bottom_right.y - size.y * (lateness * 2.2 - 0.6 * F64(band))
    if edge < press.bottom_right.y + 20.0 {
      press.fill(:pink_faint, below_wave(press, edge, 16.0, 170.0, F64(band)))
    }
  }
}

// The river hides whatever is under it. `time` is in seconds.
pub fn draw_river(press: Press, time: F64) {
  if press.bottom_right.y < -10.0 { return }
  surface = below_wave(press, 0.0, 3.0, 26.0, time * 1.6)
  press.fill(:paper, surface)
  press.fill(:teal_half, surface)
  press.fill(:teal_half, below_wave(press, 42.0, 5.0, 44.0, -time))
  press.fill(:teal, below_wave(press, 104.0, 7.0, 60.0, time * 0.7))
  press.fill(:pink_half, below_wave(press, 160.0, 8.0, 75.0, -time * 0.5))
  glints = Path2D()
  for index in 0..90 {
    x = (scatter(index) * 3000.0 + time * (8.0 + 14.0 * scatter(index + 300))).floor_mod(3000.0)
    y = 16.0 + 220.0 * scatter(index + 100).powi(2)
    glints.move_to(x - 1500.0, y)
    glints.line_to(x - 1486.0 + 40.0 * scatter(index + 200), y)
  }

  press.stroke(:paper, 2.0, glints)
}

// All of the window that's below a wavy line.
fn below_wave(press: Press, level: F64, swell: F64, stretch: F64, phase: F64) -> Path2D {
  (left, right) = (press.top_left.x - 2.0, press.bottom_right.x + 2.0)
  bottom = max(press.bottom_right.y, level) + swell
  crest = List.filled_by(81, index => {
    x = left + (right - left) * F64(index) / 80.0
    Spot(x, level + swell * (x / stretch + phase).sin())
  })

  line(crest + [Spot(right, bottom), Spot(left, bottom)])
}
