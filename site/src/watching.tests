// Asks to be shown a way up, at all stages of a climb.
import test_tabs { BrowserTab, css, wait }
import ./address { Address }
import ./testing/pilot { go_deeper }
import ./testing/playing { clock, drop_in, hold, open_game, wetness }
import ./testing/stored { deep_1_bests, stored_text }

with test_tabs

fn open_map_halfway_up() -> BrowserTab {
  tab = drop_in()
  hold(tab, "right", 2700ms)
  hold(tab, "left", 3s)
  tab.click("Map")
  expect_map_halfway_up(tab)
  tab
}

fn expect_map_halfway_up(tab: BrowserTab) {
  expect tab.is_visible("Carry on") and wetness(tab) == "Dripping" and clock(tab) == "Dusk in 1:05"
}

// These are the rest of `climb_home`'s keys, which take 14.2 seconds with no pause at all.
fn expect_usual_finish(tab: BrowserTab) {
  tab.click("Carry on")
  hold(tab, "left", 1500ms)
  hold(tab, "down", 2500ms)
  hold(tab, "right", 3s)
  hold(tab, "left", 3s)
  expect tab.texts(css("dl div"))
    == ["Your time 14.2 s", "Your best 14.2 s", "Your sister's 13.3 s", "Falls 0"]
}

test "a climb waits for as long as its player watches, and can still set a best time" {
  set_time_limit(120s)
  tab = open_map_halfway_up()
  tab.click("Show me a way")

  // The sister is still climbing after the first of these, and home after the second.
  wait(each(5s, 25s))
  expect stored_text(tab, :riverbank) is none
  tab.click("Back to my climb")
  wait(1s)
  expect_map_halfway_up(tab)
  expect_usual_finish(tab)
}

test "watching the way up earns no time, and the keys don't steer it" {
  set_time_limit(120s)
  tab = drop_in()
  tab.click("Map")
  tab.click("Show me a way")
  hold(tab, "left", 18s)
  expect clock(tab) == "Dusk in 0:57"
  tab.click("Thickets")
  expect tab.texts(css(".picker .riverbank li")).first() == "1. Fresh Out"
}

test "watching twice keeps the same climb" {
  set_time_limit(120s)
  tab = open_map_halfway_up()
  tab.click("Show me a way")
  wait(4s)
  tab.click("Map")
  tab.click("Show me a way")
  wait(4s)
  tab.click("Back to my climb")
  expect_map_halfway_up(tab)
}

test "starting over or choosing a thicket discards the climb that was kept" {
  set_time_limit(120s)
  tab = open_map_halfway_up()
  tab.click("Show me a way")
  wait(4s)
  expect tab.is_visible("Back to my climb")
  if each(true, false) {
    tab.press("r")
  } else {
    tab.click("Thickets")
    tab.click("1. Fresh Out")
  }

  expect clock(tab) == "Dusk in 1:10" and tab.is_visible("Shake")
  tab.click("Map")
  tab.click("Show me a way")
  expect tab.texts(css("footer button")) == ["My turn"]
}

test "before the first stroke, and after dusk, there's no climb to go back to" {
  set_time_limit(120s)
  tab = drop_in()
  if each(true, false) {
    tab.click("Map")
  } else {
    tab.resize(390, 700, pixel_ratio: 0.25)
    hold(tab, "left", 200ms)
    wait(70s)
    expect tab.is_visible("Dusk got there first")
  }

  tab.click("Show me a way")
  wait(4s)
  tab.click("My turn")
  expect clock(tab) == "Dusk in 1:10" and tab.is_visible("Shake")
}

// What the page says in each of the next frames.
fn play_on(tab: BrowserTab) -> List<Text> {
  tab.click("Carry on")
  List.filled_by(20, _ => {
    wait(100ms)
    tab.texts(css(".gauges, [role=status]")).join(" ")
  })
}

// Dries the chick and walks it to the tip of the first cane, with the key still down.
fn push_on_and_pause(tab: BrowserTab, time: Duration) {
  tab.press("r")
  wait(3s)
  hold(tab, "right", 2700ms)
  hold(tab, "down", 4s)
  tab.key_down("left")
  wait(time)
  tab.click("Map")
}

test "a chick that was teetering or falling goes on just as it would after a pause" {
  set_time_limit(120s)
  tab = drop_in()
  (time, is_teetering) = each((2300ms, true), (2900ms, false))
  push_on_and_pause(tab, time)
  after_pause = play_on(tab)
  tab.key_up("left")
  expect after_pause[0].contains("too light") == is_teetering
  expect after_pause[0].contains("Bone dry") and after_pause[19].contains("Sodden")

  push_on_and_pause(tab, time)
  tab.click("Show me a way")
  wait(4s)
  tab.click("Back to my climb")
  expect play_on(tab) == after_pause
}

fn ways_that_are_on(tab: BrowserTab) -> List<Text> { tab.texts(css(".ways [aria-pressed=true]")) }

test "a deep showing starts with the sister's way, and each button starts it again with its own" {
  set_time_limit(300s)
  tab = open_game()
  _ = go_deeper(tab)
  tab.click("Map")
  tab.click("Show me a way")
  expect tab.texts(css("footer button")) == ["Wet way", "Dry way", "Mixed way", "My turn"]
  expect ways_that_are_on(tab) == ["Mixed way"]
    and tab.is_visible("This is how your sister did it.")

  // Of Deep 1's 140 seconds, the three ways take 34.1, 27.6 and 23.7.
  for (way, time_left) in [("Wet way", "1:46"), ("Dry way", "1:53"), ("Mixed way", "1:57")] {
    tab.click(way)
    expect ways_that_are_on(tab) == [way] and clock(tab) == "Dusk in 2:20"
    wait(39s)
    expect clock(tab) == "Dusk in {time_left}"
  }

  tab.click("Wet way")
  expect tab.is_visible("This is the wet way.")
  tab.click("Map")
  tab.click("Show me a way")
  expect ways_that_are_on(tab) == ["Mixed way"] and deep_1_bests(tab) == [none, none, none]
}

test "a kept climb remembers its leaves, and the way that was watched doesn't rub off on it" {
  set_time_limit(300s)
  tab = open_game()
  wet_way = Address.deep(1).grow().way(:wet)
  var pilot = go_deeper(tab)

  // By now the chick has been under the root's leaf, and is on the first cane.
  pilot.follow(wet_way, until: 500)
  tab.click("Map")
  tab.click("Show me a way")
  tab.click("Dry way")
  wait(35s)
  expect clock(tab) == "Dusk in 1:53" and wetness(tab) == "Bone dry"
  expect stored_text(tab, :deep) is none
  tab.click("Back to my climb")
  tab.click("Carry on")
  pilot.follow(wet_way, from: 500)
  expect tab.texts(css("h2")) == ["Home by the wet way"]
  expect deep_1_bests(tab) == [wet_way.ticks(), none, none]
}
