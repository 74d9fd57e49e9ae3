// Page tests of how the title fits a small screen.
import test_tabs { BrowserTab, css }
import ./driver { is_within, open_touch_screen, touch_middle }

with test_tabs

fn open_title(width: Int, height: Int, has_best: Bool) -> BrowserTab {
  tab = open_touch_screen(width, height)
  if has_best { tab.store(:local, "record", `{"best_ticks":21720}`) }
  expect (tab.count(css(".best")) == 1) == has_best
  tab
}

test "on a small phone on its side, Practice is clear of the advice, and takes a tap" {
  set_time_limit(120s)
  (width, height) = each((568, 320), (667, 331), (640, 300))
  tab = open_title(width, height, each(true, false))
  button = tab.bounding_box("Practice")
  expect is_within(button, tab.bounding_box(css(".scene")))
  expect not button.overlaps(tab.bounding_box(css(".advice")))
  touch_middle(tab, button)
  tab.finger_up()
  expect tab.is_visible("Practice a stretch")
}
