// Checks that only what's held down steers the chick.
import random
import test_tabs { BrowserTab, css, wait }
import ./testing/playing { clock, drop_in, wetness }

with test_tabs

fn is_pressed(tab: BrowserTab, pad: Str) -> Bool { tab.attribute(pad, "aria-pressed") == "true" }

test "two fingers share the pads, and an interrupted touch lets go" {
  set_time_limit(120s)
  tab = drop_in()
  tab.finger_down("Right", 20.0, 20.0)
  wait(1500ms)
  tab.finger_down("Shake", 20.0, 20.0, finger: 2)
  wait(2s)
  expect wetness(tab) == "Damp" and is_pressed(tab, "Shake") and not is_pressed(tab, "Right")
  tab.finger_up(finger: 2)
  expect is_pressed(tab, "Right")
  tab.cancel_touch()
  expect not is_pressed(tab, "Right")
}

test "a pad is let go even if the mouse has slid off it" {
  set_time_limit(120s)
  tab = drop_in()
  tab.hover("Left")
  tab.pointer_down()
  tab.point_at(css("canvas"), 200.0, 300.0)
  expect is_pressed(tab, "Left")
  tab.pointer_up()
  expect not is_pressed(tab, "Left")
}

test "a key that's held ready on the map steers as soon as the map is closed" {
  set_time_limit(120s)
  tab = drop_in()
  tab.press("m")
  tab.key_down("right")
  tab.press("m")
  wait(2s)
  expect clock(tab) == "Dusk in 1:08"
}

test "a finger that's lifted while the map hides its pad doesn't stick" {
  set_time_limit(120s)
  tab = drop_in()
  tab.finger_down("Right", 20.0, 20.0)
  expect tab.attribute("Right", "aria-pressed") == "true"
  tab.press("m")
  tab.finger_up()
  tab.press("m")
  expect tab.attribute("Right", "aria-pressed") == "false"
}

const keys: List<(Text, Text)> = [
  ("left", "Left"),
  ("a", "Left"),
  ("right", "Right"),
  ("d", "Right"),
  ("down", "Shake"),
  ("s", "Shake"),
]

test "of the keys that are down, the latest steers, whatever else is pressed" {
  set_time_limit(120s)
  tab = drop_in()
  var rng = random.new(1), down = List<(Text, Text)>()
  for _ in 0..150 {
    (key, pad) = keys[rng.below(keys.size)]
    match rng.below(8) {
      0 => tab.press("m")
      1 => tab.press("r")
      2 => tab.click("Map")
      _ if down.has((key, pad)) => {
        tab.key_up(key)
        down.retain(it => it != (key, pad))
      }
      else => {
        tab.key_down(key)
        down.push((key, pad))
      }
    }

    if tab.is_visible("Carry on") { continue }
    for name in ["Left", "Shake", "Right"] {
      expect (tab.attribute(name, "aria-pressed") == "true") == (down.last()?.1 == name)
    }
  }
}

test "a key is let go wherever the focus has gone meanwhile, even to the notice of a failed save" {
  set_time_limit(120s)
  tab = drop_in()
  tab.set_storage_full(true)
  tab.click("Mute")
  for button in ["Map", "Start over", "Thickets", "Shake", "Dismiss"] {
    tab.key_down("down")
    expect tab.attribute("Shake", "aria-pressed") == "true"
    tab.focus(button)
    tab.key_up("down")
    expect tab.attribute("Shake", "aria-pressed") == "false"
  }
}

test "a key's repeats don't take the steering from a pad that was pressed after it" {
  set_time_limit(120s)
  tab = drop_in()
  tab.key_down("right")
  tab.finger_down("Shake", 20.0, 20.0)
  tab.key_repeat("right")
  expect tab.attribute("Shake", "aria-pressed") == "true"
}

test "with Ctrl, Alt or Meta a key is left to the browser, but with Shift it steers" {
  set_time_limit(120s)
  tab = drop_in()
  for (modifier, steers) in [("ctrl", false), ("alt", false), ("meta", false), ("shift", true)] {
    tab.key_down(modifier)
    tab.key_down("d")
    wait(1500ms)
    expect ["Left", "Shake", "Right"].map(pad => is_pressed(tab, pad)) == [false, false, steers]
    expect clock(tab) == if steers { "Dusk in 1:09" } else { "Dusk in 1:10" }
    tab.key_up("d")
    tab.key_up(modifier)
  }

  tab.press("alt+m")
  expect not tab.is_visible("Carry on")
  tab.press("m")
  expect tab.is_visible("Carry on")
}
