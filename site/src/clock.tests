// Page tests of the clock.
import test_tabs { wait }
import ./driver { clock_of, hold, open_muted_tab, pressed }

with test_tabs

test "the game keeps time at any frame rate of 10 or more" {
  tab = open_muted_tab()
  tab.set_frame_rate(each(10, 25, 144))
  wait(1s)
  hold(tab, "F", 3050ms)
  expect clock_of(tab) == "0:03.0"
}

test "the clock starts with the first key, and stops for a pause" {
  tab = open_muted_tab()
  wait(2s)
  expect clock_of(tab) == "0:00.0"
  hold(tab, "F", 1050ms)
  expect clock_of(tab) == "0:01.0"
  tab.press("p")
  wait(5s)
  expect clock_of(tab) == "0:01.0" and pressed(tab) == []
  tab.click("Carry on")
  wait(1s)
  expect clock_of(tab) == "0:02.0"
}
