// Page tests of picking a bolt up, carrying it and dropping it.
import test_tabs { css, wait }
import ./driver {
  advice_of, crawl_to_bolt, drawn_x, drum, hold, manifest, open_slow_tab, pinch_by_touch, touch,
}

with test_tabs

test "a bolt is carried only while both sides pinch it" {
  set_time_limit(120s)
  tab = open_slow_tab()
  crawl_to_bolt(tab)
  expect advice_of(tab) == "Pinch it! Hold down Space and one finger."
  hold(tab, "_", 400ms)
  expect manifest(tab)[0] == "Small bolt missing"

  hold(tab, "_ASDF", 400ms)
  expect manifest(tab)[0] == "Small bolt in hand"
  expect advice_of(tab)
    == "You need more legs. Pinch with just Space and one finger, and walk on the rest."

  hold(tab, "_S", 400ms)
  expect advice_of(tab) == "Keep pinching, and walk to the chute on A, D, F in turn."
  expect tab.texts(css(".key.grasping b")) == ["S", "Space"]
  picked_up_at = drawn_x(tab, ".bolt.held")
  drum(tab, "_SD _SF", 2)
  expect drawn_x(tab, ".bolt.held") > picked_up_at + 150.0

  // Letting go of every key drops the bolt, and it can be picked up again.
  hold(tab, "-", 500ms)
  expect manifest(tab)[0] == "Small bolt missing"
  hold(tab, "_F", 400ms)
  expect manifest(tab)[0] == "Small bolt in hand"
  hold(tab, "F", 100ms)
  expect manifest(tab)[0] == "Small bolt missing"
}

test "two touches pinch a bolt while a third walks" {
  set_time_limit(120s)
  tab = open_slow_tab()
  pinch_by_touch(tab)
  picked_up_at = drawn_x(tab, ".bolt.held")
  for key in ["Little", "Ring", "Little", "Ring"] {
    touch(tab, key, 3)
    wait(300ms)
    tab.finger_up(finger: 3)
  }

  expect drawn_x(tab, ".bolt.held") > picked_up_at + 150.0
}
