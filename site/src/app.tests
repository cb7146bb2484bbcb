import test_tabs { css, role, wait }
import ./testing/playing { climb_home, clock, drop_in, hold, open_game, wetness }

with test_tabs

test "the first thicket can be climbed with the arrow keys, and leads to the second" {
  set_time_limit(120s)
  tab = drop_in()
  expect clock(tab) == "Dusk in 1:10" and wetness(tab) == "Sodden"
  climb_home(tab)
  expect tab.is_visible("Home before dusk")

  // The first four holds take 12.7 seconds, and the last 305 pixels take 1.5 more.
  expect tab.texts(css("dl div"))
    == ["Your time 14.2 s", "Your best 14.2 s", "Your sister's 13.3 s", "Falls 0"]
  tab.press("enter")
  expect tab.texts(css("h1")) == ["2. The Thinnest Twig"]
}

test "the first climb in README.md goes as it says" {
  set_time_limit(120s)
  tab = drop_in()
  for (key, time) in [("right", 3s), ("left", 5s), ("right", 5s), ("left", 4s)] {
    hold(tab, key, time)
  }

  expect tab.is_visible("Home before dusk") and tab.texts(css("dd")).first() == "16.1 s"
}

test "the first advice says that the pink has to rise before there's a ring" {
  set_time_limit(120s)
  expect drop_in().texts(role(:status)) == [
    "Swim right to the root. As you drip, the pink rises. Where its tip reaches teal, a ring shows you can cross.",
  ]
}

test "the title explains both kinds of ring" {
  set_time_limit(120s)
  expect open_game().texts(css(".legend li"))[2..]
    == ["A ring means that you can cross.", "A starred ring depends on your weight."]
}

test "the game's keys do nothing to the title" {
  tab = open_game()
  tab.press("r")
  tab.press("m")
  expect tab.is_visible("Drop in")
}

test "a chick that dries too soon is warned, falls, is soaked and can still get home" {
  set_time_limit(120s)
  tab = drop_in()
  expect tab.has_text(role(:status), "Swim right to the root.")
  hold(tab, "right", 2700ms)
  hold(tab, "down", 4s)
  expect wetness(tab) == "Bone dry"
  hold(tab, "left", 2s)
  expect tab.has_text(role(:status), "too light to bow this one")
  hold(tab, "left", 1s)
  wait(1s)
  expect wetness(tab) == "Sodden" and tab.is_visible("We heard that.")
  expect clock(tab) == "Dusk in 1:00"

  // It fell about half a second's swim to the right of where it began.
  hold(tab, "left", 500ms)
  climb_home(tab)
  expect tab.texts(css("dd")).last() == "1"
  expect tab.is_visible("One swim is usually considered enough.")
}

test "the parents have a new remark for each of three falls, and a verdict on so many" {
  set_time_limit(120s)
  tab = drop_in()
  tab.resize(390, 700, pixel_ratio: 0.25)
  remarks = [
    "We heard that.",
    "The nest is the other way, dear.",
    "Three. Not that anyone's counting.",
  ]
  for remark in remarks {
    hold(tab, "right", 2700ms)
    hold(tab, "down", 4s)
    hold(tab, "left", 3s)
    wait(1s)
    expect tab.texts(css(".remark")) == [remark]
    hold(tab, "left", 500ms)
  }

  climb_home(tab)
  expect tab.texts(css("dl div"))
    == ["Your time 47.7 s", "Your best 47.7 s", "Your sister's 13.3 s", "Falls 3"]
  expect tab.texts(css(".verdict q")) == ["The river has asked us to speak to you."]
}

test "the map opens behind a closing card, and Carry on brings the same card back" {
  set_time_limit(120s)
  tab = drop_in()
  climb_home(tab)
  expect tab.texts(css("dd")) == ["14.2 s", "14.2 s", "13.3 s", "0"]
  tab.click("Map")
  wait(1s)
  expect tab.texts(css("footer button")) == ["Carry on", "Show me a way"]
  tab.click("Carry on")
  expect tab.texts(css("dd")) == ["14.2 s", "14.2 s", "13.3 s", "0"]
}

test "dusk ends the climb, and it can be tried again" {
  set_time_limit(120s)
  tab = drop_in()
  hold(tab, "left", 200ms)
  wait(69s)
  expect clock(tab) == "Dusk in 0:01" and not tab.is_visible("Dusk got there first")
  wait(1s)
  expect tab.is_visible("Dusk got there first")
    and tab.is_visible("We've given your spot to a stick.")
  tab.click("Try again")
  expect clock(tab) == "Dusk in 1:10"
}

test "clicking about at random breaks nothing" {
  set_time_limit(120s)
  open_game().run_random_steps(30)
}
