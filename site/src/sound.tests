import test_tabs { BrowserTab, wait }
import ./address { Address }
import ./chick { ticks_per_second }
import ./testing/playing { drop_in, drop_into, hold, open_game }
import ./testing/stored { store_times, stored_text }

test "muting is remembered" with test_tabs {
  set_time_limit(120s)
  tab = drop_in()
  tab.click("Mute")
  tab.reload()
  tab.click("Drop in")
  tab.click("Unmute")
  expect tab.is_visible("Mute")
}

shared type Listener { heard: List<Sound> = [] }

Listener is Audio {
  fn start(edit self, sound: Sound, _pitch: F64) { @heard.push(sound) }
}

fn fall_off_twig_and_climb_out(tab: BrowserTab) {
  hold(tab, "right", 3s)
  hold(tab, "left", 3500ms)
  hold(tab, "right", 1500ms)
}

test "no sound starts while the game is muted, and they come back with Unmute"
    with test_tabs, Audio = Listener {} {
  set_time_limit(120s)
  tab = drop_into(2)
  tab.click("Mute")
  Audio.heard.clear()
  fall_off_twig_and_climb_out(tab)
  expect Audio.heard == []

  tab.click("Unmute")
  tab.click("Start over")
  wait(3s)
  expect Audio.heard == [:splash]
  fall_off_twig_and_climb_out(tab)
  expect Audio.heard.filter(it => it is not :drip | :claw)
    == [:splash, :twang, :twang, :peep, :wail, :splash, :twang]
}

test "the sister climbs the whole thicket without a sound" with test_tabs, Audio = Listener {} {
  set_time_limit(120s)
  tab = open_game()
  tab.resize(390, 700, pixel_ratio: 0.25)
  store_times(tab, [(3, 9000)])
  tab.click("Thickets")
  tab.click("3. A Second Bath 75.0 s")
  wait(3s)
  hold(tab, "left", 100ms)
  wait(1s * Address.on_riverbank(3).grow().route.ticks() / ticks_per_second + 1s)
  expect Audio.heard == [:splash]
}

test "the chick behind the title gets home with no sound, and saves no time"
    with test_tabs, Audio = Listener {} {
  set_time_limit(120s)
  tab = open_game()
  tab.resize(390, 700, pixel_ratio: 0.25)
  wait(45s)
  expect Audio.heard == []
  expect stored_text(tab, :riverbank) is none and stored_text(tab, :deep) is none
}
