import test_tabs { BrowserTab, css, wait }
import ./address { Address }
import ./chick { ticks_per_second }
import ./kinds { Kind }
import ./testing/boxes { is_level_with, is_within_sides }
import ./testing/playing { clock, drop_in, hold, listed, open_game }
import ./testing/stored { store_deep_times, store_times }

with test_tabs

const unclimbed = "Wet – Dry – Mixed –"

test "with nothing saved, the picker lists eight thickets and four deep ones" {
  set_time_limit(120s)
  tab = open_game()
  tab.click("Thickets")
  (riverbank, deep) = listed(tab)
  expect riverbank.size == 8 and tab.is_visible("Deep thickets")
  expect deep == [
    "Deep 1. The Parting {unclimbed}",
    "Deep 2. One Step Back {unclimbed}",
    "Deep 3. The False Floor {unclimbed}",
    "Deep 4. Wild Tangle {unclimbed}",
  ]
}

test "times halfway between two tenths show as they always have, and Drop in opens the first gap" {
  set_time_limit(120s)
  tab = open_game()
  store_times(tab, [(1, 1590), (2, 1602), (3, 1614), (5, 1626)])
  tab.click("Thickets")
  expect listed(tab).0[..5] == [
    "1. Fresh Out 13.3 s",
    "2. The Thinnest Twig 13.3 s",
    "3. A Second Bath 13.4 s",
    "4. Going Up",
    "5. Damp, Exactly 13.6 s",
  ]

  tab.click("Close")
  tab.click("Drop in")
  expect tab.texts(css("h1")) == ["4. Going Up"]
}

test "each wild thicket that's climbed opens the next" {
  set_time_limit(120s)
  tab = open_game()
  tab.click("Thickets")
  expect tab.texts(css(".picker .riverbank li"))[7..] == ["8. Wild Thicket"]
  store_times(tab, [(8, 6000)])
  expect tab.texts(css(".picker .riverbank li"))[7..]
    == ["8. Wild Thicket 50.0 s", "9. Wild Thicket"]
  tab.click("9. Wild Thicket")
  expect tab.texts(css("h1")) == ["9. Wild Thicket"] and tab.count(css(".picker")) == 0
}

test "finishing a wild thicket by any kind lists the next of its own series, and no other" {
  set_time_limit(120s)
  tab = open_game()
  tab.click("Thickets")
  store_times(tab, [(8, 6000)])
  expect (listed(tab).0.size, listed(tab).1.size) == (9, 4)
  store_times(tab, [])
  for kind in Kind.all {
    store_deep_times(tab, [(4, kind, 6000)])
    expect listed(tab).0.size == 8 and listed(tab).1[4..] == ["Deep 5. Wild Tangle {unclimbed}"]
  }

  tab.click("Deep 5. Wild Tangle {unclimbed}")
  expect tab.texts(css("h1")) == ["Deep 5. Wild Tangle"]
}

test "the list stops the clock, and a key that's let go behind it doesn't stick" {
  set_time_limit(120s)
  tab = drop_in()
  tab.key_down("left")
  wait(1500ms)
  tab.click("Thickets")
  tab.key_up("left")
  wait(2s)
  tab.click("Close")
  expect clock(tab) == "Dusk in 1:09" and tab.attribute("Left", "aria-pressed") == "false"
}

test "the list stays open when the chick behind the title has just got home" {
  set_time_limit(120s)
  tab = open_game()

  // The hawk and the drop take two seconds, and the title waits for three before it starts again.
  wait(1s * Address.on_riverbank(3).grow().route.ticks() / ticks_per_second + 3500ms)
  tab.click("Thickets")
  wait(4s)
  expect tab.is_visible("Pick a thicket")
}

fn expect_list_to_wait(tab: BrowserTab) {
  tab.click("Thickets")
  (choices, time) = (tab.texts(css(".picker .riverbank li")), clock(tab))
  tab.set_frame_rate(1)
  wait(5s)
  expect choices.size == 8
    and tab.texts(css(".picker .riverbank li")) == choices
    and clock(tab) == time
  tab.set_frame_rate(10)
  tab.click("Close")
}

test "the list waits for the player, whenever it's opened and whatever is behind it" {
  set_time_limit(180s)
  tab = open_game()
  tab.resize(390, 700, pixel_ratio: 0.25)

  // These stop at the title, in a climb, on its map, and watching a way up.
  for button in ["Drop in", "Map", "Show me a way"][..each(0..=3)] { tab.click(button) }
  for _ in 0..10 {
    expect_list_to_wait(tab)
    hold(tab, "right", 2s)
  }
}

test "Close is in sight at once, and still is at the end of the list, which it doesn't cover" {
  set_time_limit(120s)
  (width, height) = each((1280, 800), (390, 700), (568, 320))
  tab = open_game()
  tab.resize(width, height)
  tab.click("Thickets")
  wait(500ms)
  (close, picker) = (tab.bounding_box("Close"), tab.bounding_box(css(".picker")))
  expect is_level_with(close, picker) and is_level_with(picker, tab.bounding_box(css("canvas")))

  tab.scroll_by(css(".picker .series"), 0.0, 2000.0)
  wait(500ms)
  deep_4 = tab.bounding_box(css(".picker .deep li:nth-child(4)"))
  expect is_level_with(deep_4, tab.bounding_box(css(".picker .series")))
  expect tab.bounding_box("Close") == close and not close.overlaps(deep_4)
  tab.click("Close")
  expect tab.count(css(".picker")) == 0
}

fn expect_rows_to_fit(tab: BrowserTab) {
  list = tab.bounding_box(css(".picker .series"))
  expect tab.bounding_boxes(css(".picker li button")).all(row => is_within_sides(row, list))
  expect not tab.overflows_horizontally(css(".picker, .picker :is(.series, button, span, small)"))
  expect is_level_with(tab.bounding_box("Close"), tab.bounding_box(css("canvas")))
}

test "on a small phone, the longest name and its time fit in their row" {
  set_time_limit(120s)
  short_times: List<(Int, Int)> = [(1, 1704), (2, 1800)]
  long_times = List.filled_by(12, index => (index + 1, 12_348))
  (times, second_time) = each((short_times, "15.0 s"), (long_times, "102.9 s"))
  tab = open_game()
  tab.resize(320, 568, pixel_ratio: 0.25)
  store_times(tab, times)
  tab.click("Thickets")
  wait(500ms)
  expect tab.texts(css(".riverbank li:nth-child(2) :is(span, small)"))
    == ["2. The Thinnest Twig", second_time]
  expect_rows_to_fit(tab)
}

test "a deep thicket's three times fit the picker on a small phone" {
  set_time_limit(120s)
  tab = open_game()
  tab.resize(320, 568)
  store_deep_times(tab, Kind.all.map(kind => (3, kind, 19_000)))
  tab.click("Thickets")
  expect listed(tab).1[2] == "Deep 3. The False Floor Wet 158.3 s Dry 158.3 s Mixed 158.3 s"
  expect not tab.overflows_horizontally(css(".picker, .picker .series"))
}

test "every row of both series fits at any width, however long its number and its times" {
  set_time_limit(120s)
  ticks = each(1000, 30_000)
  numbers = List.filled_by(100, index => index + 1)
  tab = open_game()
  store_times(tab, numbers.map(number => (number, ticks)))
  store_deep_times(tab, numbers.flat_map(number => Kind.all.map(kind => (number, kind, ticks))))
  tab.click("Thickets")
  wait(500ms)
  expect tab.count(css(".picker li")) == 2 * 101
  for width in [320, 330, 345, 360, 390, 420, 640, 641, 1280] {
    tab.resize(width, 568, pixel_ratio: 0.25)
    expect_rows_to_fit(tab)
  }
}
