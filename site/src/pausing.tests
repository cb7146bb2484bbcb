// Checks that the climb waits for the map, for a player who has left, and for a lost picture.
import test_tabs { BrowserTab, css, wait }
import ./testing/playing { climb_home, clock, drop_in, hold, wetness }

with test_tabs

test "the map stops the clock and the dripping" {
  set_time_limit(120s)
  tab = drop_in()
  hold(tab, "d", 1500ms)
  tab.press("m")
  wait(3s)
  expect clock(tab) == "Dusk in 1:09" and wetness(tab) == "Sodden"
  tab.click("Carry on")
  wait(3s)
  expect clock(tab) == "Dusk in 1:06" and wetness(tab) == "Dripping"
  tab.press("r")
  expect clock(tab) == "Dusk in 1:10"
}

// Hiding a tab takes the focus from its window. A hidden tab has no frames and so would stand still
// anyway, which is why this shows it again.
fn lose_focus(tab: BrowserTab) {
  tab.hide()
  tab.show()
}

test "losing the focus stops the clock and the dripping, each time that it happens" {
  set_time_limit(120s)
  tab = drop_in()
  hold(tab, "right", 1500ms)
  for gauges in [("Dusk in 1:09", "Sodden"), ("Dusk in 1:06", "Dripping")] {
    lose_focus(tab)
    wait(3s)
    expect clock(tab) == gauges.0 and wetness(tab) == gauges.1
    tab.click("Carry on")
    wait(3s)
  }
}

test "a key that's down when the focus goes doesn't stick, whether or not the game pauses" {
  set_time_limit(120s)
  tab = drop_in()
  tab.key_down("down")
  expect tab.attribute("Shake", "aria-pressed") == "true"
  lose_focus(tab)
  expect tab.attribute("Shake", "aria-pressed") == "false"
  tab.key_down("left")
  wait(500ms)
  expect tab.attribute("Left", "aria-pressed") == "true"
  lose_focus(tab)
  tab.click("Carry on")
  expect tab.attribute("Left", "aria-pressed") == "false"
}

test "losing the focus pauses nothing before the first stroke, once home, or while watching" {
  set_time_limit(120s)
  tab = drop_in()
  lose_focus(tab)
  expect tab.is_visible("Shake") and not tab.is_visible("Carry on")
  climb_home(tab)
  lose_focus(tab)
  expect tab.is_visible("Home before dusk")
  tab.click("Map")
  tab.click("Show me a way")
  wait(4s)
  expect clock(tab) != "Dusk in 1:10"
  lose_focus(tab)
  expect tab.is_visible("My turn")
}

// The scripts in test/ restart the graphics for real, and compare the pictures.
test "no daylight passes without a picture, whatever the player does meanwhile" {
  set_time_limit(120s)
  (button, time) = each(("Carry on", "Dusk in 1:09"), ("Start over", "Dusk in 1:10"))
  tab = drop_in()
  tab.finger_down("Right", 20.0, 20.0)
  wait(1500ms)
  tab.fire_event(css("canvas"), "contextlost")
  tab.finger_up()
  tab.click(button)
  expect tab.attribute("Right", "aria-pressed") == "false"
  hold(tab, "right", 5s)
  tab.fire_event(css("canvas"), "contextrestored")
  wait(2s)
  expect clock(tab) == time and tab.is_visible("Carry on") == (button == "Carry on")
}
