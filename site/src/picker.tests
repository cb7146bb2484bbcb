import test_tabs { BrowserTab, css, wait }
import ./chick { ticks_per_second }
import ./kinds { Kind }
import ./testing/boxes { is_level_with, is_within_sides }
import ./testing/playing { climb_home, clock, drop_in, hold, open_game }
import ./testing/stored { store_deep_times, store_times }

with test_tabs

test "a best time outlasts a reload, and the title goes on to the next thicket" {
  set_time_limit(120s)
  tab = drop_in()
  climb_home(tab)
  tab.reload()
  tab.click("Thickets")
  expect tab.texts(css(".picker .riverbank li"))[..2]
    == ["1. Fresh Out 14.2 s", "2. The Thinnest Twig"]
  tab.press("escape")
  tab.click("Drop in")
  expect tab.texts(css("h1")) == ["2. The Thinnest Twig"]
}

test "watching the way up earns no time, and the keys don't steer it" {
  set_time_limit(120s)
  tab = drop_in()
  tab.click("Map")
  tab.click("Show me a way")
  hold(tab, "left", 18s)
  expect clock(tab) == "Dusk in 0:57"
  tab.click("Thickets")
  expect tab.texts(css(".picker .riverbank li")).first() == "1. Fresh Out"
}

test "each wild thicket that's climbed opens the next" {
  set_time_limit(120s)
  tab = open_game()
  tab.click("Thickets")
  expect tab.texts(css(".picker .riverbank li"))[7..] == ["8. Wild Thicket"]
  store_times(tab, [(8, 6000)])
  expect tab.texts(css(".picker .riverbank li"))[7..]
    == ["8. Wild Thicket 50.0 s", "9. Wild Thicket"]
  tab.click("9. Wild Thicket")
  expect tab.texts(css("h1")) == ["9. Wild Thicket"] and tab.count(css(".picker")) == 0
}

test "the list stops the clock, and a key that's let go behind it doesn't stick" {
  set_time_limit(120s)
  tab = drop_in()
  tab.key_down("left")
  wait(1500ms)
  tab.click("Thickets")
  tab.key_up("left")
  wait(2s)
  tab.click("Close")
  expect clock(tab) == "Dusk in 1:09" and tab.attribute("Left", "aria-pressed") == "false"
}

test "the list stays open when the chick behind the title has just got home" {
  set_time_limit(120s)
  tab = open_game()

  // The hawk and the drop take two seconds, and the title waits for three before it starts again.
  wait(1s * riverbank.grow(3).route.ticks() / ticks_per_second + 3500ms)
  tab.click("Thickets")
  wait(4s)
  expect tab.is_visible("Pick a thicket")
}

fn expect_list_to_wait(tab: BrowserTab) {
  tab.click("Thickets")
  (choices, time) = (tab.texts(css(".picker .riverbank li")), clock(tab))
  tab.set_frame_rate(1)
  wait(5s)
  expect choices.size == 8
    and tab.texts(css(".picker .riverbank li")) == choices
    and clock(tab) == time
  tab.set_frame_rate(10)
  tab.click("Close")
}

test "the list waits for the player, whenever it's opened and whatever is behind it" {
  set_time_limit(180s)
  tab = open_game()
  tab.resize(390, 700, pixel_ratio: 0.25)

  // These stop at the title, in a climb, on its map, and watching a way up.
  for button in ["Drop in", "Map", "Show me a way"][..each(0..=3)] { tab.click(button) }
  for _ in 0..10 {
    expect_list_to_wait(tab)
    hold(tab, "right", 2s)
  }
}

test "Close is in sight at once, and still is at the end of the list, which it doesn't cover" {
  set_time_limit(120s)
  (width, height) = each((1280, 800), (390, 700), (568, 320))
  tab = open_game()
  tab.resize(width, height)
  tab.click("Thickets")
  wait(500ms)
  (close, picker) = (tab.bounding_box("Close"), tab.bounding_box(css(".picker")))
  expect is_level_with(close, picker) and is_level_with(picker, tab.bounding_box(css("canvas")))

  tab.scroll_by(css(".picker .series"), 0.0, 2000.0)
  wait(500ms)
  deep_4 = tab.bounding_box(css(".picker .deep li:nth-child(4)"))
  expect is_level_with(deep_4, tab.bounding_box(css(".picker .series")))
  expect tab.bounding_box("Close") == close and not close.overlaps(deep_4)
  tab.click("Close")
  expect tab.count(css(".picker")) == 0
}

fn expect_rows_to_fit(tab: BrowserTab) {
  list = tab.bounding_box(css(".picker .series"))
  expect tab.bounding_boxes(css(".picker li button")).all(row => is_within_sides(row, list))
  expect not tab.overflows_horizontally(css(".picker, .picker :is(.series, button, span, small)"))
  expect is_level_with(tab.bounding_box("Close"), tab.bounding_box(css("canvas")))
}

test "on a small phone, the longest name and its time fit in their row" {
  set_time_limit(120s)
  short_times: List<(Int, Int)> = [(1, 1704), (2, 1800)]
  long_times = List.filled_by(12, index => (index + 1, 12_348))
  (times, second_time) = each((short_times, "15.0 s"), (long_times, "102.9 s"))
  tab = open_game()
  tab.resize(320, 568, pixel_ratio: 0.25)
  store_times(tab, times)
  tab.click("Thickets")
  wait(500ms)
  expect tab.texts(css(".riverbank li:nth-child(2) :is(span, small)"))
    == ["2. The Thinnest Twig", second_time]
  expect_rows_to_fit(tab)
}

test "every row of both series fits at any width, however long its number and its times" {
  set_time_limit(120s)
  ticks = each(1000, 30_000)
  numbers = List.filled_by(100, index => index + 1)
  tab = open_game()
  store_times(tab, numbers.map(number => (number, ticks)))
  store_deep_times(tab, numbers.flat_map(number => Kind.all.map(kind => (number, kind, ticks))))
  tab.click("Thickets")
  wait(500ms)
  expect tab.count(css(".picker li")) == 2 * 101
  for width in [320, 330, 345, 360, 390, 420, 640, 641, 1280] {
    tab.resize(width, 568, pixel_ratio: 0.25)
    expect_rows_to_fit(tab)
  }
}
