// Checks what the page saves, and what it makes of the times that it finds saved.
import test_tabs { css, wait }
import ./testing/playing { climb_home, drop_in, listed, open_game }
import ./testing/stored {
  deep_sample, riverbank_sample, store_deep_times, store_text, store_times, stored_text, text_of,
}

with test_tabs

test "a best time outlasts a reload, and the title goes on to the next thicket" {
  set_time_limit(120s)
  tab = drop_in()
  climb_home(tab)
  tab.reload()
  tab.click("Thickets")
  expect tab.texts(css(".picker .riverbank li"))[..2]
    == ["1. Fresh Out 14.2 s", "2. The Thinnest Twig"]
  tab.press("escape")
  tab.click("Drop in")
  expect tab.texts(css("h1")) == ["2. The Thinnest Twig"]
}

test "a slower climb leaves the best time standing" {
  set_time_limit(120s)
  tab = drop_in()
  store_times(tab, [(1, 1500)])
  climb_home(tab)
  expect tab.texts(css("dl div"))[..2] == ["Your time 14.2 s", "Your best 12.5 s"]
}

test "going deeper opens the first deep thicket that isn't finished" {
  set_time_limit(120s)
  tab = open_game()
  store_deep_times(tab, [(1, :dry, 6000), (2, :wet, 6000), (4, :mixed, 6000)])
  tab.click("Go deeper")
  expect tab.texts(css("h1")) == ["Deep 3. The False Floor"]
}

test "a time in the stored form shows under its own series, and only there" {
  set_time_limit(120s)
  tab = open_game()
  store_text(tab, :riverbank, riverbank_sample)
  tab.reload()
  tab.click("Thickets")
  expect listed(tab).0[0] == "1. Fresh Out 14.2 s"
  expect listed(tab).1[0] == "Deep 1. The Parting Wet – Dry – Mixed –"
}

test "a slot that can't be read counts as empty, and does the other no harm" {
  set_time_limit(120s)
  tab = open_game()
  store_text(tab, :riverbank, "nonsense")
  store_text(tab, :deep, deep_sample)
  tab.reload()
  tab.set_frame_rate(10)
  tab.click("Thickets")
  expect tab.count(css(".picker .riverbank small")) == 0
  expect listed(tab).1[0] == "Deep 1. The Parting Wet – Dry 27.6 s Mixed –"
  tab.click("1. Fresh Out")
  wait(3s)
  climb_home(tab)
  expect tab.is_visible("Home before dusk") and tab.count(css(".verdict .result")) == 0
  expect stored_text(tab, :riverbank) == text_of([(1, 1700)])
  expect stored_text(tab, :deep) == deep_sample
}
