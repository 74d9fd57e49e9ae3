// Page tests of tapping the buttons while other fingers are on the screen.
import test_tabs { BrowserTab, css, wait }
import ./driver {
  advice_of, clock_of, drum_to_line, has_result, is_paused, manifest, open_touch_screen,
  pinch_by_touch, practice, pressed, spare_finger, tap, touch,
}

with test_tabs

fn is_muted(tab: BrowserTab) -> Bool { tab.stored(:local, "is_muted") == "true" }

test "a third touch turns the sound on and pauses, and the bolt stays in hand" {
  set_time_limit(240s)
  tab = open_touch_screen(390, 800)
  pinch_by_touch(tab)
  tap(tab, "Turn sound on")
  wait(300ms)
  expect not is_muted(tab) and manifest(tab)[0] == "Small bolt in hand"

  tap(tab, "Pause")
  time = clock_of(tab)
  wait(1s)
  expect is_paused(tab) and clock_of(tab) == time
  for finger in 1..=2 { tab.finger_up(finger: finger) }
  tab.tap("Carry on")
  wait(500ms)
  expect not is_paused(tab) and advice_of(tab) == "Hold Space and F to carry on."
  expect manifest(tab)[0] == "Small bolt in hand" and clock_of(tab) == time
}

test "with a touch on A, a tap tries again, and a touch that slides off doesn't" {
  set_time_limit(240s)
  tab = open_touch_screen(390, 800)
  practice(tab, :bench)
  drum_to_line(tab, "AS DF")
  touch(tab, "Little", 1)
  touch(tab, "Try again", spare_finger)
  tab.finger_move("Try again", 10.0, 150.0, finger: spare_finger)
  tab.finger_up(finger: spare_finger)
  expect has_result(tab)

  tap(tab, "Try again")
  expect not has_result(tab) and clock_of(tab) < "0:00.5" and pressed(tab) == ["Little"]
  tab.finger_up()
  tab.tap("Turn sound on")
  wait(500ms)
  expect not is_muted(tab)
}
