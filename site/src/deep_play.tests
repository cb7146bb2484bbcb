// Plays the deep thickets on the page.
import test_tabs { BrowserTab, css }
import ./chick { Chick, Steer, start }
import ./climb { Climb }
import ./deeps
import ./kinds { Kind }
import ./testing/climbing { afloat }
import ./testing/pilot { Pilot, go_deeper }
import ./testing/playing { open_game }
import ./testing/stored {
  deep_1_bests, riverbank_sample, store_deep_times, store_text, store_times, stored_text,
}
import ./words

with test_tabs

const unclimbed = "Wet – Dry – Mixed –"

fn listed(tab: BrowserTab) -> (List<Text>, List<Text>) {
  (tab.texts(css(".picker .riverbank li")), tab.texts(css(".picker .deep li")))
}

test "with nothing saved, the picker lists eight thickets and four deep ones" {
  set_time_limit(120s)
  tab = open_game()
  tab.click("Thickets")
  (riverbank, deep) = listed(tab)
  expect riverbank.size == 8 and tab.is_visible("Deep thickets")
  expect deep == [
    "Deep 1. The Parting {unclimbed}",
    "Deep 2. One Step Back {unclimbed}",
    "Deep 3. The False Floor {unclimbed}",
    "Deep 4. Wild Tangle {unclimbed}",
  ]
}

test "finishing a wild thicket by any kind lists the next of its own series, and no other" {
  set_time_limit(120s)
  tab = open_game()
  tab.click("Thickets")
  store_times(tab, [(8, 6000)])
  expect (listed(tab).0.size, listed(tab).1.size) == (9, 4)
  store_times(tab, [])
  for kind in Kind.all {
    store_deep_times(tab, [(4, kind, 6000)])
    expect listed(tab).0.size == 8 and listed(tab).1[4..] == ["Deep 5. Wild Tangle {unclimbed}"]
  }

  tab.click("Deep 5. Wild Tangle {unclimbed}")
  expect tab.texts(css("h1")) == ["Deep 5. Wild Tangle"]
}

test "a deep thicket's three times fit the picker on a small phone" {
  set_time_limit(120s)
  tab = open_game()
  tab.resize(320, 568)
  store_deep_times(tab, Kind.all.map(kind => (3, kind, 19_000)))
  tab.click("Thickets")
  expect listed(tab).1[2] == "Deep 3. The False Floor Wet 158.3 s Dry 158.3 s Mixed 158.3 s"
  expect not tab.overflows_horizontally(css(".picker, .picker .series"))
}

test "going deeper opens the first deep thicket that isn't finished" {
  set_time_limit(120s)
  tab = open_game()
  store_deep_times(tab, [(1, :dry, 6000), (2, :wet, 6000), (4, :mixed, 6000)])
  tab.click("Go deeper")
  expect tab.texts(css("h1")) == ["Deep 3. The False Floor"]
}

test "a time that was saved before there were deep thickets is still there, and only there" {
  set_time_limit(120s)
  tab = open_game()
  store_text(tab, :riverbank, riverbank_sample)
  tab.reload()
  tab.click("Thickets")
  expect listed(tab).0[0] == "1. Fresh Out 14.2 s"
  expect listed(tab).1[0] == "Deep 1. The Parting {unclimbed}"
}

test "each way up Deep 1 earns a best of its own kind, which outlasts a reload" {
  set_time_limit(600s)
  thicket = deeps.grow(1)
  tab = open_game()
  var pilot = go_deeper(tab), earned: List<Int?> = [none, none, none]
  sisters = words.duration(thicket.route.ticks())
  for index, kind in Kind.all {
    pilot.follow(thicket.way(kind))
    time = words.duration(thicket.way(kind).ticks())
    expect tab.texts(css("h2")) == ["Home by the {kind.name} way"]
    expect tab.texts(css("dl div"))
      == ["Your time {time}", "Your best {time}", "Your sister's {sisters}", "Falls 0"]
    earned[index] = thicket.way(kind).ticks()
    expect deep_1_bests(tab) == earned
    if kind == :mixed { break }
    tab.click("Climb it again")
    pilot = Pilot(tab)
  }

  tab.click("Next thicket")
  expect tab.texts(css("h1")) == ["Deep 2. One Step Back"]
  expect stored_text(tab, :riverbank) is none
  tab.reload()
  tab.click("Thickets")
  expect listed(tab).1[0] == "Deep 1. The Parting Wet 34.1 s Dry 27.6 s Mixed 23.7 s"
}

// Steers the page's chick, and a copy of its climb, until the copy's chick is as wanted.
fn steer_until(edit pilot: Pilot, edit climb: Climb, steer: Steer, is_done: fn(Chick) -> Bool) {
  var ticks = 0
  while not is_done(climb.chick) {
    expect climb.outcome() == :climbing
    _ = climb.tick(steer)
    ticks += 1
  }

  pilot.hold(steer, ticks)
}

test "after a leaf and then the river, the dry way is a dry climb, timed from the first stroke" {
  set_time_limit(600s)
  tab = open_game()
  (falls, dry_best) = each((1, 9000), (0, 3000))
  var pilot = go_deeper(tab), climb = afloat(deeps.grow(1))
  store_deep_times(tab, [(1, :wet, 9001), (1, :dry, dry_best), (1, :mixed, 9002)])
  tangle = copy climb.thicket.tangle
  steer_until(edit pilot, edit climb, :right, chick => chick.is_under_leaf(tangle))
  expect climb.kind() == :wet
  if falls == 1 {
    // At this weight the first cane's tip is between its two neighbors.
    steer_until(edit pilot, edit climb, :right, chick => chick.grip()?.branch == 1)
    steer_until(edit pilot, edit climb, :shake, chick => chick.water < 1450)
  }

  steer_until(edit pilot, edit climb, :left, chick => chick == start)
  pilot.follow(climb.thicket.way(:dry))
  ticks = climb.ticks + climb.thicket.way(:dry).ticks()
  expect tab.texts(css("h2")) == ["Home by the dry way"]
  expect tab.texts(css("dd"))
    == [ticks, min(ticks, dry_best), climb.thicket.route.ticks()].map(it => words.duration(it))
      + ["{falls}"]
  expect deep_1_bests(tab) == [9001, min(ticks, dry_best), 9002]
}
