import test_tabs { BrowserTab, css, open_tab, wait }
import ./driver { clock_of, drum, hand_x, hold, open_muted_tab, open_touch_screen, pressed }

with test_tabs

test "a key on the screen is held until the pointer lets go, wherever that is" {
  set_time_limit(120s)
  tab = open_muted_tab()
  tab.point_at("Ring", 10.0, 10.0)
  tab.pointer_down()
  tab.point_at("Index", 10.0, 10.0)
  wait(100ms)
  expect pressed(tab) == ["Ring"]
  tab.pointer_up()
  expect pressed(tab) == []
}

test "the game keeps time at any frame rate of 10 or more" {
  tab = open_muted_tab()
  tab.set_frame_rate(each(10, 25, 144))
  wait(1s)
  hold(tab, "F", 3050ms)
  expect clock_of(tab) == "0:03.0"
}

test "the clock starts with the first key, and stops for a pause" {
  tab = open_muted_tab()
  wait(2s)
  expect clock_of(tab) == "0:00.0"
  hold(tab, "F", 1050ms)
  expect clock_of(tab) == "0:01.0"
  tab.press("p")
  wait(5s)
  expect clock_of(tab) == "0:01.0" and pressed(tab) == []
  tab.click("Carry on")
  wait(1s)
  expect clock_of(tab) == "0:02.0"
}

test "a retry keeps the clock running, and starting over resets it" {
  tab = open_muted_tab()
  start = hand_x(tab)
  expect tab.is_disabled("Retry stretch")
  drum(tab, "AS DF", 3)
  hold(tab, "-", 250ms)
  if each(true, false) { tab.press("backspace") } else { tab.click("Retry stretch") }
  expect hand_x(tab) == start and clock_of(tab) == "0:02.0"

  // Space is still the thumb, even if a button has the focus.
  drum(tab, "F -", 2)
  tab.press("space")
  expect hand_x(tab) > start + 50.0

  tab.click("Pause")
  tab.click("Start over")
  expect hand_x(tab) == start and clock_of(tab) == "0:00.0"
}

fn bar_of(tab: BrowserTab, finger: Str) -> List<Int> {
  ["x", "width", "y"].filter_map(
    name => tab.attribute(css(".rhythm rect.{finger}"), name)?.to_int()
  )
}

test "the roll draws each key in its own row, for as long as it was held" {
  tab = open_muted_tab()
  expect tab.texts(css(".rhythm p")) == ["Your gait: Resting"]
  hold(tab, "S", 500ms)
  hold(tab, "SF", 500ms)
  hold(tab, "F", 1s)
  hold(tab, "-", 500ms)

  // There are 240 ticks in a second, and 4 in a frame.
  [ring_start, ring_ticks, 11] = bar_of(tab, "ring") else panic("the ring finger isn't in row 2")
  [index_start, index_ticks, 31] =
    bar_of(tab, "index") else panic("the index finger isn't in row 4")
  expect ring_start == 0 and (ring_ticks - 240).abs() <= 5
  expect (index_start - 120).abs() <= 5 and (index_ticks - 360).abs() <= 5

  drum(tab, "D A", 3)
  expect tab.texts(css(".rhythm p")) == ["Your gait: Walk A › D"]
}

test "the sound can be turned off, and stays off" {
  set_time_limit(120s)
  tab = open_tab("/")
  hold(tab, "F", 100ms)
  expect pressed(tab) == ["Index"]
  tab.click("Turn sound off")
  tab.reload()
  expect tab.is_visible("Turn sound on")
  tab.press("m")
  expect tab.is_visible("Turn sound off")
}

test "a best time is shown only if one that can be read was saved" {
  tab = open_muted_tab()
  expect tab.count(css(".best")) == 0
  tab.store(:local, "record", `{"best_ticks":21720}`)
  expect tab.texts(css(".best")) == ["Your best trip took 1:30.5."]
  tab.store(:local, "record", each(`{"best_ticks":-4}`, "nonsense"))
  tab.reload()
  expect tab.count(css(".best")) == 0
}

test "on a phone, the page fits and the keys answer to touch" {
  set_time_limit(120s)
  tab = open_touch_screen(360, 700, is_muted: false)
  expect not tab.overflows_horizontally(css("html"))
  tab.finger_down("Thumb", 10.0, 10.0)
  expect pressed(tab) == ["Thumb"]
  tab.finger_up()
  expect pressed(tab) == []
}
