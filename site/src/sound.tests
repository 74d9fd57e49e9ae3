// Page tests of the sound's setting.
import test_tabs { open_tab }
import ./driver { hold, pressed }

with test_tabs

test "the sound can be turned off, and stays off" {
  set_time_limit(120s)
  tab = open_tab("/")
  hold(tab, "F", 100ms)
  expect pressed(tab) == ["Index"]
  tab.click("Turn sound off")
  tab.reload()
  expect tab.is_visible("Turn sound on")
  tab.press("m")
  expect tab.is_visible("Turn sound off")
}
