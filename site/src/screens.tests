// Page tests of how each part of the game fits a small screen.
import test_tabs { BoundingBox, BrowserTab, css, wait }
import ./driver {
  clock_of, finish_trip, is_within, open_touch_screen, pressed, result_of, screen_of, tap, touch,
  touch_middle,
}
import ./rules/factory { Stretch }
import ./rules/finger { Finger }

with test_tabs

test "on a phone, the page fits and the keys answer to touch" {
  set_time_limit(120s)
  tab = open_touch_screen(360, 700, is_muted: false)
  expect not tab.overflows_horizontally(css("html"))
  tab.finger_down("Thumb", 10.0, 10.0)
  expect pressed(tab) == ["Thumb"]
  tab.finger_up()
  expect pressed(tab) == []
}

fn open_title(width: Int, height: Int, has_best: Bool) -> BrowserTab {
  tab = open_touch_screen(width, height)
  if has_best { tab.store(:local, "record", `{"best_ticks":21720}`) }
  expect (tab.count(css(".best")) == 1) == has_best
  tab
}

test "on a small phone on its side, Practice is clear of the advice, and takes a tap" {
  set_time_limit(120s)
  (width, height) = each((568, 320), (667, 331), (640, 300))
  tab = open_title(width, height, each(true, false))
  button = tab.bounding_box("Practice")
  expect is_within(button, tab.bounding_box(css(".scene")))
  expect not button.overlaps(tab.bounding_box(css(".advice")))
  touch_middle(tab, button)
  tab.finger_up()
  expect tab.is_visible("Practice a stretch")
}

test "on any screen, all of the title and the advice is in view, and no part covers another" {
  set_time_limit(480s)
  tab = open_title(1280, 800, each(true, false))
  sideways = [568, 640, 736, 737, 932].flat_map(
    width => [300, 320, 360, 400, 440, 480, 481, 540].map(height => (width, height))
  )

  upright = [320, 360, 390, 480, 481].flat_map(
    width => [520, 553, 568, 600, 624, 625, 640, 800].map(height => (width, height))
  )

  for (width, height) in sideways + upright + [(800, 280), (768, 1024), (1280, 800)] {
    tab.resize(width, height)
    scene = tab.bounding_box(css(".scene"))
    parts = tab.bounding_boxes(css(".title > *, .advice"))
    for i, part in parts {
      is_clear = is_within(part, scene) and not parts[..i].any(other => other.overlaps(part))
      expect (width, height, i, is_clear) == (width, height, i, true)
    }
  }
}

fn is_on_screen(tab: BrowserTab, target: Str, width: Int, height: Int) -> Bool {
  is_within(tab.bounding_box(target), screen_of(width, height))
}

test "practice fits a phone and works by touch, and its result keeps clear of the keys" {
  set_time_limit(480s)
  (width, height) = each((360, 640), (740, 360))
  tab = open_touch_screen(width, height, is_muted: false)
  tab.tap("Turn sound off")
  tab.tap("Practice")
  tab.tap("The Workbench")
  keys = tab.bounding_box(css(".keypad"))

  // The last few beats come after the line.
  for beat in 0..26 {
    for i, key in if beat % 2 == 0 { ["Little", "Ring"] } else { ["Middle", "Index"] } {
      touch(tab, key, i + 1)
    }

    wait(300ms)
    for finger in 1..=2 { tab.finger_up(finger: finger) }
  }

  expect result_of(tab)[1] == "That's your best yet." and tab.bounding_box(css(".keypad")) == keys
  expect not tab.bounding_box(css(".result")).overlaps(keys)
  expect not tab.overflows_horizontally(css("html"))
    and not tab.overflows_horizontally(css(".result"))
  for label in ["Try again", "Stretches", "Leave practice"] {
    expect is_on_screen(tab, label, width, height) and not tab.bounding_box(label).overlaps(keys)
  }

  tab.tap("Stretches")
  expect is_on_screen(tab, css("dialog"), width, height)
  expect not tab.overflows_horizontally(css("dialog"))
  tab.tap("The Stamping Line")
  expect not tab.overflows_horizontally(css(".place"))
  tab.tap("Pause")
  tab.tap("Leave practice")
  expect tab.texts(css(".place")) == ["1 of 7 The Workbench"]
}

// At the finish, the player is still waving as the results appear.
fn keys_of(tab: BrowserTab) -> List<BoundingBox> { tab.bounding_boxes(css(".key")) }
fn has_results(tab: BrowserTab) -> Bool { tab.count(css(".results")) == 1 }

fn is_in_view(tab: BrowserTab, target: Str, screen: BoundingBox) -> Bool {
  box = tab.bounding_box(target)
  is_within(box, screen)
    and is_within(box, tab.bounding_box(css(".results")))
    and not keys_of(tab).any(key => key.overlaps(box))
}

fn can_scroll_to(tab: BrowserTab, target: Str, screen: BoundingBox) -> Bool {
  top = tab.bounding_box(css(".results")).y + 4.0
  tab.scroll_by(css(".results"), 0.0, tab.bounding_box(target).y - top)
  is_in_view(tab, target, screen)
}

fn wave_at_the_finish(width: Int, height: Int) {
  (tab, screen) = (open_touch_screen(width, height), screen_of(width, height))
  finish_trip(tab)
  (keys, time) = (keys_of(tab), clock_of(tab))
  wait(2500ms)
  expect not has_results(tab)
  touch_middle(tab, keys[0])
  wait(1s)
  expect has_results(tab) and pressed(tab) == ["Little"]
  tab.finger_up()
  for i, finger in Finger.all {
    touch_middle(tab, keys[i])
    expect has_results(tab) and pressed(tab) == [finger.label]
    tab.finger_up()
  }

  expect keys_of(tab) == keys
  expect is_in_view(tab, css("h2", text: "Back on the wrist in {time}"), screen)

  // A finger can scroll the charts, as the wheel does below.
  first_top = tab.bounding_box(css("#chart-bench")).y
  tab.finger_down(css(".results"), 8.0, 150.0)
  tab.finger_move(css(".results"), 8.0, 20.0)
  tab.finger_up()
  expect tab.bounding_box(css("#chart-bench")).y < first_top - 50.0
  for stretch in Stretch.all {
    expect can_scroll_to(tab, css("#chart-{stretch.name}"), screen)
  }

  expect keys_of(tab) == keys

  expect can_scroll_to(tab, "Fall off again", screen)
  tab.tap("Fall off again")
  expect not has_results(tab) and clock_of(tab) == "0:00.0" and tab.count(css(".title.gone")) == 0
}

// Each of these takes a whole trip, so they're apart in order to run side by side.
test "waving keeps the charts, at 390 by 664" {
  set_time_limit(15m)
  wave_at_the_finish(390, 664)
}

test "waving keeps the charts, at 375 by 667" {
  set_time_limit(15m)
  wave_at_the_finish(375, 667)
}

test "waving keeps the charts, at 740 by 360" {
  set_time_limit(15m)
  wave_at_the_finish(740, 360)
}

// Phones both ways up, the sizes on either side of each of the styles' limits, and tablets.
const screens = [
  (320, 480), (320, 568), (360, 640), (375, 553), (393, 659), (390, 800), (430, 932),
  (568, 320), (640, 300), (667, 331), (844, 390), (932, 430),
  (736, 900), (737, 900), (700, 480), (700, 481), (900, 480), (900, 481),
  (768, 1024), (1180, 820),
]

test "on any touch screen, the results leave the keys alone, and all of them can be reached" {
  set_time_limit(15m)
  tab = open_touch_screen(390, 800)
  finish_trip(tab)

  // The finale stands still under the menu, for as long as the measuring takes.
  tab.press("p")
  var before = List<List<BoundingBox>>()
  for (width, height) in screens {
    tab.resize(width, height)
    before.push(keys_of(tab))
  }

  expect not has_results(tab)
  tab.press("p")
  wait(4s)
  for i, (width, height) in screens {
    screen = screen_of(width, height)
    tab.resize(width, height)
    expect (width, height, keys_of(tab)) == (width, height, before[i])
    expect not tab.overflows_horizontally(css("html, .results"))
    tab.scroll_by(css(".results"), 0.0, -5000.0)
    expect is_in_view(tab, css(".results h2"), screen)
    for target in [css(".results .row"), css("#chart-bench"), css("#chart-home")] {
      expect can_scroll_to(tab, target, screen)
    }

    expect keys_of(tab) == before[i]
  }

  // The buttons work for a player who's still waving.
  touch(tab, "Little", 1)
  tap(tab, "Turn sound on")
  expect tab.is_visible("Turn sound off")
  tap(tab, "Fall off again")
  expect not has_results(tab)
}
