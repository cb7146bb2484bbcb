import test_tabs
import ./playing { drop_in }

test "muting is remembered" with test_tabs {
  set_time_limit(120s)
  tab = drop_in()
  tab.click("Mute")
  tab.reload()
  tab.click("Drop in")
  tab.click("Unmute")
  expect tab.is_visible("Mute")
}
