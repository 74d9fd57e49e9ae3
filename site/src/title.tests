// Page tests of how the title fits a small screen.
import test_tabs { BrowserTab, css }
import ./driver { is_within, open_touch_screen, touch_middle }

with test_tabs

fn open_title(width: Int, height: Int, has_best: Bool) -> BrowserTab {
  tab = open_touch_screen(width, height)
  if has_best { tab.store(:local, "record", `{"best_ticks":21720}`) }
  expect (tab.count(css(".best")) == 1) == has_best
  tab
}

test "on a small phone on its side, Practice is clear of the advice, and takes a tap" {
  set_time_limit(120s)
  (width, height) = each((568, 320), (667, 331), (640, 300))
  tab = open_title(width, height, each(true, false))
  button = tab.bounding_box("Practice")
  expect is_within(button, tab.bounding_box(css(".scene")))
  expect not button.overlaps(tab.bounding_box(css(".advice")))
  touch_middle(tab, button)
  tab.finger_up()
  expect tab.is_visible("Practice a stretch")
}

test "on any screen, all of the title and the advice is in view, and no part covers another" {
  set_time_limit(480s)
  tab = open_title(1280, 800, each(true, false))
  sideways = [568, 640, 736, 737, 932].flat_map(
    width => [300, 320, 360, 400, 440, 480, 481, 540].map(height => (width, height))
  )

  upright = [320, 360, 390, 480, 481].flat_map(
    width => [520, 553, 568, 600, 624, 625, 640, 800].map(height => (width, height))
  )

  for (width, height) in sideways + upright + [(800, 280), (768, 1024), (1280, 800)] {
    tab.resize(width, height)
    scene = tab.bounding_box(css(".scene"))
    parts = tab.bounding_boxes(css(".title > *, .advice"))
    for i, part in parts {
      is_clear = is_within(part, scene) and not parts[..i].any(other => other.overlaps(part))
      expect (width, height, i, is_clear) == (width, height, i, true)
    }
  }
}
