// Prints the chick. It's drawn facing right, with its feet at the origin.
import browser
import math { pi, tau }
import ../branch { sodden }
import ./brood { Bird }
import ./press { Ink, Press }
import ./shapes { add_leaf, box, circle, enlarged, line, tapered }
import ./spot { Spot }

const belly = Spot(-5.0, -27.0)
const shoulder = Spot(3.0, -29.0)
const head_and_neck = "M-16 20Q-7 14 -9 4A10.5 10.5 0 1 1 9 -5Q19 -3 20 5L7 7Q3 12 -3 25Z"
const bow = "M0 0C-8 -24 -28 -22 -25 -7C-23 8 -10 6 0 0C8 -24 28 -22 25 -7C23 8 10 6 0 0Z"

// A sodden chick's down is all dark, and only a swimmer's head shows, so the heads differ most.
pub table Plumage | head: Ink | crest: Ink | down: Ink {
  player          | :both     | :pink      | :pink_half
  sister          | :teal     | :teal      | :teal_half
}

pub fn draw(press: Press, at: Spot, bird: Bird, plumage: Plumage, time: F64) {
  Bird { chick, motion } = bird
  wetness = F64(chick.water) / F64(sodden)
  is_alarmed = chick.is_teetering() or chick.place is :air(_, _, _)
  is_shaking = motion.steer == :shake and chick.grip() is not none
  wobble = if is_shaking { 0.26 * (time * 46.0).sin() } else { 0.0 }
  tilt = match chick.place {
    :air(_, _, speed) => F64(speed) / 40.0 + 0.5 * (time * 9.0).sin()
    :perch(_, teeter) if teeter > 0 => F64(teeter) / 130.0 + 0.2 * (time * 26.0).sin()
    else => motion.tilt + wobble
  }

  sunk = if chick.place is :river(_) { 21.0 + 2.0 * (time * 4.0).sin() } else { 0.0 }

  // The body lags behind each wing as that reaches, and lurches after it.
  lurch = Spot(3.5 * (2.0 * tau * motion.stride).sin(), 1.8 * (2.0 * tau * motion.stride).cos())
  (far_hand, near_hand) = if is_alarmed or is_shaking {
    (flailing(time * 27.0 + pi), flailing(time * 27.0))
  } else {
    (hauling(motion.stride + 0.5), hauling(motion.stride))
  }

  press.placed(at + Spot(0.0, sunk), motion.facing, tilt, () => {
    draw_wing(press, shoulder + lurch, far_hand)
    draw_legs(press, belly + lurch, motion.stride)
    head = Spot(18.0, -54.0 + 5.0 * wetness) - lurch * 0.6
    draw_head(press, head, plumage, wetness, is_alarmed, time)
    draw_body(press, belly + lurch, plumage, wetness)
    draw_wing(press, shoulder + lurch, near_hand)
  })
}

// A claw drags back along the branch for half of a stride, and then swings forward through the air.
fn hauling(stride: F64) -> Spot {
  phase = stride.floor_mod(1.0) * 2.0
  if phase < 1.0 { return Spot(42.0 - 37.0 * phase, -5.0) }
  Spot(5.0 + 37.0 * (phase - 1.0), -5.0 - 22.0 * ((phase - 1.0) * pi).sin())
}

fn flailing(angle: F64) -> Spot { shoulder + Spot(-4.0, -8.0) + Spot.polar(angle, 29.0) }

// The chick is its own gauge, since its down is dark up to the level of the water in it.
fn draw_body(press: Press, center: Spot, plumage: Plumage, wetness: F64) {
  down = line(List.filled_by(36, index => center + tuft(index, wetness)))
  down.close_path()
  press.stroke(:paper, 4.0, down)
  press.fill(:paper, down)
  press.fill(plumage.down, down)
  press.pen.save()
  press.pen.clip(down)
  press.fill(:both, box(center + Spot(-30.0, 21.0 - 37.0 * wetness), center + Spot(30.0, 30.0)))
  press.pen.restore()
  press.stroke(:both, 2.0, down)
}

// Dry down stands out all round, and wet down hangs in points.
fn tuft(index: Int, wetness: F64) -> Spot {
  out = Spot.polar(tau * F64(index) / 36.0, 1.0)
  skin = Spot(out.x * (20.0 - 2.0 * wetness), out.y * (16.0 - 4.0 * wetness))
  if index % 2 == 0 { return skin }
  skin + out * (5.0 * (1.0 - wetness)) + Spot(-2.0, 4.0 + 4.0 * out.y) * wetness
}

fn draw_head(press: Press, at: Spot, plumage: Plumage, wetness: F64, is_alarmed: Bool, time: F64) {
  press.placed(at, 1.0, 0.0, () => {
    crest = Path2D()
    droop = if is_alarmed { 0.0 } else { wetness }
    for quill in 0..4 {
      angle = -1.45 - 1.45 * droop - F64(quill) * (0.4 - 0.12 * droop)
      add_leaf(crest, Spot(-2.0, -7.0), angle, 23.0 - 1.5 * F64(quill), 0.2)
    }

    press.fill_outlined(plumage.crest, crest)
    press.fill_outlined(plumage.head, Path2D(head_and_neck))
    if plumage == :sister {
      press.stroke(:both, 2.0, Path2D(head_and_neck))
      draw_bow(press)
    }

    if time.floor_mod(3.7) < 0.12 and not is_alarmed {
      press.stroke(:paper, 1.6, Path2D("M-3 -1q4 3 9 0"))
    } else {
      press.fill(:paper, circle(Spot(1.5, -1.5), if is_alarmed { 7.2 } else { 5.6 }))
      press.fill(:both, circle(Spot(3.0, -2.2), if is_alarmed { 1.7 } else { 2.8 }))
    }
  })
}

// It's taller than a crest, so it shows even when she's right behind the player.
fn draw_bow(press: Press) {
  press.placed(Spot(-1.0, -17.0), 1.0, -0.2, () => {
    press.stroke(:paper, 6.0, Path2D(bow))
    press.fill(:teal, Path2D(bow))
    press.stroke(:both, 2.0, Path2D(bow))
    press.fill(:both, circle(Spot {}, 3.5))
  })
}

fn draw_wing(press: Press, from: Spot, hand: Spot) {
  elbow = from.toward(hand, 0.5) - (hand - from).normal() * 6.0
  wing = tapered([from, elbow, hand], 11.0, 4.0)
  press.fill_outlined(:teal, wing)
  press.placed(hand, 1.0, 0.0, () => {
    claws = Path2D("M0 0q8 -2 7 8M-1 0q3 2 0 9")
    press.stroke(:paper, 4.4, claws)
    press.stroke(:both, 2.0, claws)
  })
}

fn draw_legs(press: Press, hip: Spot, stride: F64) {
  for lag in [0.25, 0.75] {
    swing = hauling(stride + lag)
    foot = Spot(swing.x * 0.7 - 27.0, swing.y * 0.35 - 4.0)
    knee = hip.toward(foot, 0.6) + Spot(-6.0, 0.0)
    leg = line([hip, knee, foot, foot + Spot(8.0, 2.0), foot, foot + Spot(-5.0, 3.0)])
    press.stroke(:paper, 5.0, leg)
    press.stroke(:both, 3.0, leg)
  }
}
