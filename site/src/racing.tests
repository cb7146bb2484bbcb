// Races the sister on the page, and reads the cards and the saved times.
import test_tabs { BrowserTab, css, wait }
import ./address { Address }
import ./scout
import ./testing/pilot { Pilot }
import ./testing/playing { climb_home, clock, drop_in, open_game }
import ./testing/stored { deep_1_bests, store_deep_times, store_times, stored_text, text_of }

with test_tabs

fn pick(tab: BrowserTab, title: Str) -> Pilot {
  tab.click("Thickets")
  tab.click(css(".picker li span", text: title))
  Pilot(tab)
}

fn race_thicket_1() -> Pilot {
  tab = open_game()
  store_times(tab, [(1, 1704)])
  pick(tab, "1. Fresh Out")
}

fn result(tab: BrowserTab) -> List<Text> { tab.texts(css(".verdict .result")) }

test "the first climb is no race, the second is, and the next thicket's first isn't" {
  set_time_limit(240s)
  tab = drop_in()
  climb_home(tab)
  expect tab.is_visible("Home before dusk") and result(tab) == []

  tab.click("Climb it again")
  tab.resize(390, 700, pixel_ratio: 0.25)
  wait(20s)
  expect clock(tab) == "Dusk in 1:10"
  climb_home(tab)
  expect tab.texts(css("dd")) == ["14.2 s", "14.2 s", "13.3 s", "0"]
  expect result(tab) == ["Your sister won by 0.9 s."]

  tab.click("Next thicket")
  var pilot = Pilot(tab)
  pilot.follow(Address.on_riverbank(2).grow().route)
  expect tab.is_visible("Home before dusk") and result(tab) == []
}

test "a time that another tab saves during a climb doesn't make it a race" {
  set_time_limit(120s)
  tab = drop_in()
  store_times(tab, [(1, 1704)])
  climb_home(tab)
  expect tab.is_visible("Home before dusk") and result(tab) == []
}

test "her homecoming brings no card, stops no clock and saves no time, and she wins by the wait" {
  set_time_limit(120s)
  var pilot = race_thicket_1()
  tab = pilot.tab
  pilot.hold(:left, 1)
  pilot.hold(:right, 1)
  pilot.hold(:stay, 1798)
  expect tab.count(css(".verdict")) == 0 and clock(tab) == "Dusk in 0:55"
  expect stored_text(tab, :riverbank) == text_of([(1, 1704)])

  pilot.follow(Address.on_riverbank(1).grow().route)
  expect tab.texts(css("dl div"))
    == ["Your time 28.3 s", "Your best 14.2 s", "Your sister's 13.3 s", "Falls 0"]
  expect result(tab) == ["Your sister won by 15.0 s."]
}

test "a player who doesn't pause wins, and keeps that time after she has come home" {
  set_time_limit(120s)
  var pilot = race_thicket_1()
  quick = scout.find_route(Address.on_riverbank(1).grow().tangle, 0) else panic("no route")
  pilot.follow(quick)
  for _ in 0..2 {
    expect pilot.tab.texts(css("dd")) == ["12.0 s", "12.0 s", "13.3 s", "0"]
    expect result(pilot.tab) == ["You won by 1.3 s."]
    expect stored_text(pilot.tab, :riverbank) == text_of([(1, quick.ticks())])
    wait(3s)
  }
}

test "a tick behind her is a dead heat, and the parents don't say that she was faster" {
  set_time_limit(120s)
  var pilot = race_thicket_1()
  route = Address.on_riverbank(1).grow().route
  pilot.follow(route, until: 1)
  pilot.hold(:stay, 1)
  pilot.follow(route, from: 1)
  expect pilot.tab.texts(css("dd")) == ["13.3 s", "13.3 s", "13.3 s", "0"]
  expect result(pilot.tab) == ["A dead heat."]
  expect pilot.tab.texts(css("q")) == ["Adequate."]
}

test "a wet best makes Deep 1 a race and not Deep 2, and only the player's time is saved" {
  set_time_limit(300s)
  tab = open_game()
  store_deep_times(tab, [(1, :wet, 6000)])

  // A time in the other series doesn't count.
  store_times(tab, [(2, 6000)])
  var pilot = pick(tab, "Deep 1. The Parting")
  dry_way = Address.deep(1).grow().way(:dry)
  pilot.follow(dry_way)
  expect tab.texts(css("h2")) == ["Home by the dry way"]
  expect tab.texts(css("dl div"))
    == ["Your time 27.6 s", "Your best 27.6 s", "Your sister's 23.7 s", "Falls 0"]
  expect result(tab) == ["Your sister won by 3.9 s."]
  expect deep_1_bests(tab) == [6000, dry_way.ticks(), none]

  tab.click("Next thicket")
  pilot = Pilot(tab)
  pilot.follow(Address.deep(2).grow().route)
  expect tab.is_visible("Home by the mixed way") and result(tab) == []
  tab.click("Thickets")
  expect tab.texts(css(".picker .deep li"))[0]
    == "Deep 1. The Parting Wet 50.0 s Dry 27.6 s Mixed –"
}
