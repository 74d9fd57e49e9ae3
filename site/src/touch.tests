// Page tests of the keys on the screen, with several fingers on them at once.
import test_tabs { BoundingBox, css, wait }
import ./driver {
  hold, is_paused, let_go_of, open_muted_tab, open_slow_tab, open_touch_screen, pressed, touch,
  touch_middle,
}
import ./rules/finger { Finger }

with test_tabs

test "a key on the screen is held until the pointer lets go, wherever that is" {
  set_time_limit(120s)
  tab = open_muted_tab()
  tab.point_at("Ring", 10.0, 10.0)
  tab.pointer_down()
  tab.point_at("Index", 10.0, 10.0)
  wait(100ms)
  expect pressed(tab) == ["Ring"]
  tab.pointer_up()
  expect pressed(tab) == []
}

test "five touches hold five fingers, and each lets go of its own" {
  set_time_limit(120s)
  tab = open_slow_tab()
  keys: List<Text> = ["Little", "Ring", "Middle", "Index", "Thumb"]
  for i, key in keys {
    touch(tab, key, i + 1)
    expect pressed(tab) == keys[..i + 1]
  }

  expect tab.count(css(".finger.down")) == 5
  var held = copy keys
  for i in [2, 0, 4, 1, 3] {
    tab.finger_up(finger: i + 1)
    held.retain(key => key != keys[i])
    expect pressed(tab) == held
  }
}

test "a finger stays down until its key and every touch on it have let go" {
  set_time_limit(120s)
  tab = open_slow_tab()
  touch(tab, "Thumb", 1)
  tab.finger_down("Thumb", 60.0, 30.0, finger: 2)
  tab.key_down("space")
  tab.finger_up(finger: 1)
  expect pressed(tab) == ["Thumb"]
  tab.key_up("space")
  expect pressed(tab) == ["Thumb"]
  tab.finger_up(finger: 2)
  expect pressed(tab) == []
}

test "touches that slide onto other keys keep their own fingers" {
  set_time_limit(120s)
  tab = open_slow_tab()
  touch(tab, "Little", 1)
  touch(tab, "Thumb", 2)
  tab.finger_move("Middle", 10.0, 10.0, finger: 1)
  tab.finger_move(css(".stage"), 100.0, 100.0, finger: 2)
  expect pressed(tab) == ["Little", "Thumb"]
  tab.finger_up(finger: 2)
  expect pressed(tab) == ["Little"]
}

fn overlap_of(a: BoundingBox, b: BoundingBox) -> BoundingBox {
  (x, y) = (max(a.x, b.x), max(a.y, b.y))
  (right, bottom) = (min(a.x + a.width, b.x + b.width), min(a.y + a.height, b.y + b.height))
  BoundingBox { x, y, width: right - x, height: bottom - y }
}

test "a touch that came down on a key works no button that has since appeared under it" {
  set_time_limit(240s)
  (width, height) = each((390, 664), (568, 320))
  tab = open_touch_screen(width, height)
  keys = tab.bounding_boxes(css(".key"))
  hold(tab, "F", 300ms)
  tab.press("p")
  let_go_of(tab, "F")
  for button in tab.bounding_boxes(css("dialog button")) {
    expect keys.any(key => key.overlaps(button))
    for i, key in keys {
      if not key.overlaps(button) { continue }
      tab.press("p")
      touch_middle(tab, overlap_of(key, button))
      expect pressed(tab) == [Finger.all[i].label]
      tab.press("p")
      tab.finger_up()
      expect is_paused(tab)
    }
  }
}
