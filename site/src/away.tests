// Page tests of being called away, to another page or by the device. They run in Chromium, which
// keeps a page that's been left, and restores it for Back.
import test_tabs { BrowserTab, css, wait }
import ./driver {
  advice_of, clock_of, crawl_to_bolt, hold, is_paused, let_go_of, manifest, open_touch_screen,
  pick_up_small_bolt, pinch_by_touch, practice, pressed, touch,
}
import ./rules/player { chord }

with test_tabs

test "going to another page and coming back pauses, and keeps the bolt" {
  set_time_limit(240s)
  tab = open_touch_screen(1280, 800)
  pick_up_small_bolt(tab)
  time = clock_of(tab)
  tab.visit("/elsewhere")
  let_go_of(tab, "_F")
  tab.back()
  wait(1s)
  expect is_paused(tab) and clock_of(tab) == time and pressed(tab) == []
  tab.click("Carry on")
  wait(500ms)
  expect advice_of(tab) == "Hold Space and F to carry on."
  expect manifest(tab)[0] == "Small bolt in hand" and clock_of(tab) == time

  tab.reload()
  expect clock_of(tab) == "0:00.0" and not is_paused(tab)
}

test "an interrupted pinch is waited for, and an interrupted leg just uncurls" {
  set_time_limit(240s)
  tab = open_touch_screen(390, 800)
  pinch_by_touch(tab)
  time = clock_of(tab)
  tab.cancel_touch()
  wait(2s)
  expect manifest(tab)[0] == "Small bolt in hand" and clock_of(tab) == time
  expect advice_of(tab) == "Hold Space and F to carry on." and not is_paused(tab)

  touch(tab, "Thumb", 1)
  touch(tab, "Index", 2)
  wait(500ms)
  expect manifest(tab)[0] == "Small bolt in hand" and clock_of(tab) > time
  for finger in 1..=2 { tab.finger_up(finger: finger) }
  wait(200ms)
  expect manifest(tab)[0] == "Small bolt missing"

  touch(tab, "Little", 1)
  wait(200ms)
  expect tab.texts(css(".finger.down")) == ["A"]
  later = clock_of(tab)
  tab.cancel_touch()
  wait(500ms)
  expect tab.count(css(".finger.down")) == 0 and clock_of(tab) > later and not is_paused(tab)
}

// A call takes the touches away a moment before it hides the page.
type Absence = other_tab | other_page | call

fn be_away(tab: BrowserTab, absence: Absence, is_touching: Bool) {
  if absence == :call and is_touching {
    tab.cancel_touch()
    wait(300ms)
  }

  if absence == :other_page { tab.visit("/elsewhere") } else { tab.hide() }
  wait(5s)
  if absence == :other_page { tab.back() } else { tab.show() }
  wait(1s)
}

test "however the player is called away, by key or by touch, that costs no bolt and no time" {
  set_time_limit(480s)
  tab = open_touch_screen(390, 800)
  if each(false, true) { practice(tab, :parts) }
  crawl_to_bolt(tab)
  hold(tab, "-", 0ms)
  for absence in Absence.all {
    for keys in ["_F", "_", "-"] {
      // What isn't held by its key is held by a touch.
      hold(tab, keys, 0ms)
      touched = chord("_F").without(chord(keys)).list()
      for i, finger in touched { touch(tab, finger.label, i + 1) }
      started_at = clock_of(tab)
      wait(400ms)
      time = clock_of(tab)
      expect time > started_at

      be_away(tab, absence, not touched.is_empty())
      expect (absence, keys, is_paused(tab), pressed(tab).size) == (absence, keys, true, 0)
      let_go_of(tab, keys)
      if absence != :call {
        for i in 0..touched.size { tab.finger_up(finger: i + 1) }
      }

      tab.tap("Carry on")
      wait(500ms)
      expect advice_of(tab) == "Hold Space and F to carry on." and clock_of(tab) == time
    }
  }
}

test "with an empty hand too, being away costs no time, and leaves no finger held" {
  set_time_limit(120s)
  tab = open_touch_screen(390, 800)
  hold(tab, "AF", 500ms)
  time = clock_of(tab)
  be_away(tab, each(:other_tab, :other_page), false)
  expect is_paused(tab) and clock_of(tab) == time and pressed(tab) == []
}
