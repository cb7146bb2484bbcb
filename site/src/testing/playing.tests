// Helpers for the tests that play the page.
import test_tabs { BrowserTab, css, open_blank_tab, role, wait }
import ../address { Address }
import ../course { ThicketNumber }

// Ten frames a second is the fewest at which the game keeps full speed. That and a small window
// make the tests quick.
pub fn open_game() -> BrowserTab {
  tab = open_blank_tab()
  tab.resize(390, 700)
  tab.visit("/")
  tab.set_frame_rate(10)
  tab
}

// Starts the first thicket, and waits for the chick to land in the river.
pub fn drop_in() -> BrowserTab {
  tab = open_game()
  tab.click("Drop in")
  wait(3s)
  tab
}

pub fn drop_into(number: ThicketNumber) -> BrowserTab {
  tab = open_game()
  tab.click("Thickets")
  tab.click(Address.on_riverbank(number).title())
  wait(3s)
  tab
}

pub fn hold(tab: BrowserTab, key: Str, time: Duration) {
  tab.key_down(key)
  wait(time)
  tab.key_up(key)
}

// Climbs the first thicket: out along the root, over the cane while it's bowed, up the bough, and
// over the second cane once the chick has shaken itself dry.
pub fn climb_home(tab: BrowserTab) {
  hold(tab, "right", 2700ms)
  hold(tab, "left", 4500ms)
  hold(tab, "down", 2500ms)
  hold(tab, "right", 3s)
  hold(tab, "left", 3s)
}

pub fn clock(tab: BrowserTab) -> Text { tab.texts(role(:timer)).join("") }

pub fn wetness(tab: BrowserTab) -> Text { tab.texts(css(".wetness")).join("") }

// The picker's rows: the riverbank's, and the deep ones.
pub fn listed(tab: BrowserTab) -> (List<Text>, List<Text>) {
  (tab.texts(css(".picker .riverbank li")), tab.texts(css(".picker .deep li")))
}
