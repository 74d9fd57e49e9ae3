// Page tests of the keys on the screen, with several fingers on them at once.
import test_tabs { BoundingBox, BrowserTab, css, wait }
import ./driver {
  drawn_x, hold, is_paused, is_within, let_go_of, open_slow_tab, open_touch_screen, pinch_by_touch,
  pressed, result_of, screen_of, touch, touch_middle,
}
import ./rules/finger { Finger }

with test_tabs

test "five touches hold five fingers, and each lets go of its own" {
  set_time_limit(120s)
  tab = open_slow_tab()
  keys: List<Text> = ["Little", "Ring", "Middle", "Index", "Thumb"]
  for i, key in keys {
    touch(tab, key, i + 1)
    expect pressed(tab) == keys[..i + 1]
  }

  expect tab.count(css(".finger.down")) == 5
  var held = copy keys
  for i in [2, 0, 4, 1, 3] {
    tab.finger_up(finger: i + 1)
    held.retain(key => key != keys[i])
    expect pressed(tab) == held
  }
}

test "a finger stays down until its key and every touch on it have let go" {
  set_time_limit(120s)
  tab = open_slow_tab()
  touch(tab, "Thumb", 1)
  tab.finger_down("Thumb", 60.0, 30.0, finger: 2)
  tab.key_down("space")
  tab.finger_up(finger: 1)
  expect pressed(tab) == ["Thumb"]
  tab.key_up("space")
  expect pressed(tab) == ["Thumb"]
  tab.finger_up(finger: 2)
  expect pressed(tab) == []
}

test "touches that slide onto other keys keep their own fingers" {
  set_time_limit(120s)
  tab = open_slow_tab()
  touch(tab, "Little", 1)
  touch(tab, "Thumb", 2)
  tab.finger_move("Middle", 10.0, 10.0, finger: 1)
  tab.finger_move(css(".stage"), 100.0, 100.0, finger: 2)
  expect pressed(tab) == ["Little", "Thumb"]
  tab.finger_up(finger: 2)
  expect pressed(tab) == ["Little"]
}

fn overlap_of(a: BoundingBox, b: BoundingBox) -> BoundingBox {
  (x, y) = (max(a.x, b.x), max(a.y, b.y))
  (right, bottom) = (min(a.x + a.width, b.x + b.width), min(a.y + a.height, b.y + b.height))
  BoundingBox { x, y, width: right - x, height: bottom - y }
}

test "a touch that came down on a key works no button that has since appeared under it" {
  set_time_limit(240s)
  (width, height) = each((390, 664), (568, 320))
  tab = open_touch_screen(width, height)
  keys = tab.bounding_boxes(css(".key"))
  hold(tab, "F", 300ms)
  tab.press("p")
  let_go_of(tab, "F")
  for button in tab.bounding_boxes(css("dialog button")) {
    expect keys.any(key => key.overlaps(button))
    for i, key in keys {
      if not key.overlaps(button) { continue }
      tab.press("p")
      touch_middle(tab, overlap_of(key, button))
      expect pressed(tab) == [Finger.all[i].label]
      tab.press("p")
      tab.finger_up()
      expect is_paused(tab)
    }
  }
}

test "two touches pinch a bolt while a third walks" {
  set_time_limit(120s)
  tab = open_slow_tab()
  pinch_by_touch(tab)
  picked_up_at = drawn_x(tab, ".bolt.held")
  for key in ["Little", "Ring", "Little", "Ring"] {
    touch(tab, key, 3)
    wait(300ms)
    tab.finger_up(finger: 3)
  }

  expect drawn_x(tab, ".bolt.held") > picked_up_at + 150.0
}

fn is_on_screen(tab: BrowserTab, target: Str, width: Int, height: Int) -> Bool {
  is_within(tab.bounding_box(target), screen_of(width, height))
}

test "practice fits a phone and works by touch, and its result keeps clear of the keys" {
  set_time_limit(480s)
  (width, height) = each((360, 640), (740, 360))
  tab = open_touch_screen(width, height, is_muted: false)
  tab.tap("Turn sound off")
  tab.tap("Practice")
  tab.tap("The Workbench")
  keys = tab.bounding_box(css(".keypad"))

  // The last few beats come after the line.
  for beat in 0..26 {
    for i, key in if beat % 2 == 0 { ["Little", "Ring"] } else { ["Middle", "Index"] } {
      touch(tab, key, i + 1)
    }

    wait(300ms)
    for finger in 1..=2 { tab.finger_up(finger: finger) }
  }

  expect result_of(tab)[1] == "That's your best yet." and tab.bounding_box(css(".keypad")) == keys
  expect not tab.bounding_box(css(".result")).overlaps(keys)
  expect not tab.overflows_horizontally(css("html"))
    and not tab.overflows_horizontally(css(".result"))
  for label in ["Try again", "Stretches", "Leave practice"] {
    expect is_on_screen(tab, label, width, height) and not tab.bounding_box(label).overlaps(keys)
  }

  tab.tap("Stretches")
  expect is_on_screen(tab, css("dialog"), width, height)
  expect not tab.overflows_horizontally(css("dialog"))
  tab.tap("The Stamping Line")
  expect not tab.overflows_horizontally(css(".place"))
  tab.tap("Pause")
  tab.tap("Leave practice")
  expect tab.texts(css(".place")) == ["1 of 7 The Workbench"]
}
