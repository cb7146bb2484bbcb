import random
import test_tabs { BrowserTab, css, wait }
import ./testing/playing { climb_home, clock, drop_in, wetness }

with test_tabs

// Hiding a tab takes the focus from its window. A hidden tab has no frames and so would stand still
// anyway, which is why this shows it again.
fn lose_focus(tab: BrowserTab) {
  tab.hide()
  tab.show()
}

test "losing the focus stops the clock and the dripping, each time that it happens" {
  set_time_limit(120s)
  tab = drop_in()
  playing.hold(tab, "right", 1500ms)
  for gauges in [("Dusk in 1:09", "Sodden"), ("Dusk in 1:06", "Dripping")] {
    lose_focus(tab)
    wait(3s)
    expect clock(tab) == gauges.0 and wetness(tab) == gauges.1
    tab.click("Carry on")
    wait(3s)
  }
}

test "a key that's down when the focus goes doesn't stick, whether or not the game pauses" {
  set_time_limit(120s)
  tab = drop_in()
  tab.key_down("down")
  expect tab.attribute("Shake", "aria-pressed") == "true"
  lose_focus(tab)
  expect tab.attribute("Shake", "aria-pressed") == "false"
  tab.key_down("left")
  wait(500ms)
  expect tab.attribute("Left", "aria-pressed") == "true"
  lose_focus(tab)
  tab.click("Carry on")
  expect tab.attribute("Left", "aria-pressed") == "false"
}

test "losing the focus pauses nothing before the first stroke, once home, or while watching" {
  set_time_limit(120s)
  tab = drop_in()
  lose_focus(tab)
  expect tab.is_visible("Shake") and not tab.is_visible("Carry on")
  climb_home(tab)
  lose_focus(tab)
  expect tab.is_visible("Home before dusk")
  tab.click("Map")
  tab.click("Show me a way")
  wait(4s)
  expect clock(tab) != "Dusk in 1:10"
  lose_focus(tab)
  expect tab.is_visible("My turn")
}

// The scripts in test/ restart the graphics for real, and compare the pictures.
test "no daylight passes without a picture, whatever the player does meanwhile" {
  set_time_limit(120s)
  (button, time) = each(("Carry on", "Dusk in 1:09"), ("Start over", "Dusk in 1:10"))
  tab = drop_in()
  tab.finger_down("Right", 20.0, 20.0)
  wait(1500ms)
  tab.fire_event(css("canvas"), "contextlost")
  tab.finger_up()
  tab.click(button)
  expect tab.attribute("Right", "aria-pressed") == "false"
  playing.hold(tab, "right", 5s)
  tab.fire_event(css("canvas"), "contextrestored")
  wait(2s)
  expect clock(tab) == time and tab.is_visible("Carry on") == (button == "Carry on")
}

test "a key that's held ready on the map steers as soon as the map is closed" {
  set_time_limit(120s)
  tab = drop_in()
  tab.press("m")
  tab.key_down("right")
  tab.press("m")
  wait(2s)
  expect clock(tab) == "Dusk in 1:08"
}

test "a finger that's lifted while the map hides its pad doesn't stick" {
  set_time_limit(120s)
  tab = drop_in()
  tab.finger_down("Right", 20.0, 20.0)
  expect tab.attribute("Right", "aria-pressed") == "true"
  tab.press("m")
  tab.finger_up()
  tab.press("m")
  expect tab.attribute("Right", "aria-pressed") == "false"
}

const keys: List<(Text, Text)> = [
  ("left", "Left"),
  ("a", "Left"),
  ("right", "Right"),
  ("d", "Right"),
  ("down", "Shake"),
  ("s", "Shake"),
]

test "of the keys that are down, the latest steers, whatever else is pressed" {
  set_time_limit(120s)
  tab = drop_in()
  var rng = random.new(1), down = List<(Text, Text)>()
  for _ in 0..150 {
    (key, pad) = keys[rng.below(keys.size)]
    match rng.below(8) {
      0 => tab.press("m")
      1 => tab.press("r")
      2 => tab.click("Map")
      _ if down.has((key, pad)) => {
        tab.key_up(key)
        down.retain(it => it != (key, pad))
      }
      else => {
        tab.key_down(key)
        down.push((key, pad))
      }
    }

    if tab.is_visible("Carry on") { continue }
    for name in ["Left", "Shake", "Right"] {
      expect (tab.attribute(name, "aria-pressed") == "true") == (down.last()?.1 == name)
    }
  }
}

test "a key is let go wherever the focus has gone meanwhile, even to the notice of a failed save" {
  set_time_limit(120s)
  tab = drop_in()
  tab.set_storage_full(true)
  tab.click("Mute")
  for button in ["Map", "Start over", "Thickets", "Shake", "Dismiss"] {
    tab.key_down("down")
    expect tab.attribute("Shake", "aria-pressed") == "true"
    tab.focus(button)
    tab.key_up("down")
    expect tab.attribute("Shake", "aria-pressed") == "false"
  }
}

test "a key's repeats don't take the steering from a pad that was pressed after it" {
  set_time_limit(120s)
  tab = drop_in()
  tab.key_down("right")
  tab.finger_down("Shake", 20.0, 20.0)
  tab.key_repeat("right")
  expect tab.attribute("Shake", "aria-pressed") == "true"
}
