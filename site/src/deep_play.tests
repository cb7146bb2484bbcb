// Plays the deep thickets on the page.
import test_tabs { css }
import ./address { Address }
import ./chick { Chick, Steer, start }
import ./climb { Climb }
import ./kinds { Kind }
import ./testing/climbing { afloat }
import ./testing/pilot { Pilot, go_deeper }
import ./testing/playing { listed, open_game }
import ./testing/stored { deep_1_bests, store_deep_times, stored_text }
import ./words

with test_tabs

test "each way up Deep 1 earns a best of its own kind, which outlasts a reload" {
  set_time_limit(600s)
  thicket = Address.deep(1).grow()
  tab = open_game()
  var pilot = go_deeper(tab), earned: List<Int?> = [none, none, none]
  sisters = words.duration(thicket.route.ticks())
  for index, kind in Kind.all {
    pilot.follow(thicket.way(kind))
    time = words.duration(thicket.way(kind).ticks())
    expect tab.texts(css("h2")) == ["Home by the {kind.name} way"]
    expect tab.texts(css("dl div"))
      == ["Your time {time}", "Your best {time}", "Your sister's {sisters}", "Falls 0"]
    earned[index] = thicket.way(kind).ticks()
    expect deep_1_bests(tab) == earned
    if kind == :mixed { break }
    tab.click("Climb it again")
    pilot = Pilot(tab)
  }

  tab.click("Next thicket")
  expect tab.texts(css("h1")) == ["Deep 2. One Step Back"]
  expect stored_text(tab, :riverbank) is none
  tab.reload()
  tab.click("Thickets")
  expect listed(tab).1[0] == "Deep 1. The Parting Wet 34.1 s Dry 27.6 s Mixed 23.7 s"
}

// Steers the page's chick, and a copy of its climb, until the copy's chick is as wanted.
fn steer_until(edit pilot: Pilot, edit climb: Climb, steer: Steer, is_done: fn(Chick) -> Bool) {
  before = copy climb.ticks
  climbing.steer_until(edit climb, steer, is_done)
  pilot.hold(steer, climb.ticks - before)
}

test "after a leaf and then the river, the dry way is a dry climb, timed from the first stroke" {
  set_time_limit(600s)
  tab = open_game()
  (falls, dry_best) = each((1, 9000), (0, 3000))
  var pilot = go_deeper(tab), climb = afloat(Address.deep(1).grow())
  store_deep_times(tab, [(1, :wet, 9001), (1, :dry, dry_best), (1, :mixed, 9002)])
  tangle = copy climb.thicket.tangle
  steer_until(edit pilot, edit climb, :right, chick => chick.is_under_leaf(tangle))
  expect climb.kind() == :wet
  if falls == 1 {
    // At this weight the first cane's tip is between its two neighbors.
    steer_until(edit pilot, edit climb, :right, chick => chick.grip()?.branch == 1)
    steer_until(edit pilot, edit climb, :shake, chick => chick.water < 1450)
  }

  steer_until(edit pilot, edit climb, :left, chick => chick == start)
  pilot.follow(climb.thicket.way(:dry))
  ticks = climb.ticks + climb.thicket.way(:dry).ticks()
  expect tab.texts(css("h2")) == ["Home by the dry way"]
  expect tab.texts(css("dd"))
    == [ticks, min(ticks, dry_best), climb.thicket.route.ticks()].map(it => words.duration(it))
      + ["{falls}"]
  expect deep_1_bests(tab) == [9001, min(ticks, dry_best), 9002]
}
