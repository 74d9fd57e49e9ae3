// Page tests of tapping the buttons while other fingers are on the screen.
import test_tabs { BrowserTab, css, wait }
import ./driver {
  advice_of, clock_of, crawl_until, drum_to_line, has_result, hold, is_paused, manifest,
  open_touch_screen, pinch_by_touch, practice, pressed, spare_finger, tap, touch,
}

with test_tabs

fn is_muted(tab: BrowserTab) -> Bool { tab.stored(:local, "is_muted") == "true" }

test "a third touch turns the sound on and pauses, and the bolt stays in hand" {
  set_time_limit(240s)
  tab = open_touch_screen(390, 800)
  pinch_by_touch(tab)
  tap(tab, "Turn sound on")
  wait(300ms)
  expect not is_muted(tab) and manifest(tab)[0] == "Small bolt in hand"

  tap(tab, "Pause")
  time = clock_of(tab)
  wait(1s)
  expect is_paused(tab) and clock_of(tab) == time
  for finger in 1..=2 { tab.finger_up(finger: finger) }
  tab.tap("Carry on")
  wait(500ms)
  expect not is_paused(tab) and advice_of(tab) == "Hold Space and F to carry on."
  expect manifest(tab)[0] == "Small bolt in hand" and clock_of(tab) == time
}

test "with a touch on A, a tap tries again, and a touch that slides off doesn't" {
  set_time_limit(240s)
  tab = open_touch_screen(390, 800)
  practice(tab, :bench)
  drum_to_line(tab, "AS DF")
  touch(tab, "Little", 1)
  touch(tab, "Try again", spare_finger)
  tab.finger_move("Try again", 10.0, 150.0, finger: spare_finger)
  tab.finger_up(finger: spare_finger)
  expect has_result(tab)

  tap(tab, "Try again")
  expect not has_result(tab) and clock_of(tab) < "0:00.5" and pressed(tab) == ["Little"]
  tab.finger_up()
  tab.tap("Turn sound on")
  wait(500ms)
  expect not is_muted(tab)
}

// What the player's other hand does, while one finger is on a button.
type Company = idle | typing | clicking | holding | landing | lifting | drumming

// What that finger does. A swipe stays on the button, but is meant to scroll.
type Gesture = still | wobble | swipe | slide_off | slide_off_and_back

test "whatever the other fingers do, a tap works a button once, and moves no finger" {
  set_time_limit(480s)
  tab = open_touch_screen(390, 800)
  company = each(Company.all)
  for gesture in Gesture.all {
    was_muted = is_muted(tab)
    button = if was_muted { "Turn sound on" } else { "Turn sound off" }
    if company == :typing { tab.key_down("a") }
    if company == :clicking {
      tab.hover("Little")
      tab.pointer_down()
    }

    if company is :holding | :lifting { touch(tab, "Little", 1) }
    touch(tab, button, spare_finger)
    if company is :landing | :drumming { touch(tab, "Little", 1) }
    if company is :lifting | :drumming { tab.finger_up() }
    path: List<F64> = match gesture {
      :still => []
      :wobble => [14.0]
      :swipe => [38.0]
      :slide_off => [200.0]
      :slide_off_and_back => [200.0, 10.0]
    }

    for y in path { tab.finger_move(button, 10.0, y, finger: spare_finger) }
    held: List<Text> = if company is :idle | :lifting | :drumming { [] } else { ["Little"] }
    expect pressed(tab) == held
    tab.finger_up(finger: spare_finger)
    expect (gesture, is_muted(tab) != was_muted) == (gesture, gesture is :still | :wobble)
    expect pressed(tab) == held
    if company == :typing { tab.key_up("a") }
    if company == :clicking { tab.pointer_up() }
    if company is :holding | :landing { tab.finger_up() }
  }
}

test "the buttons of the bar, the menus, the title and the advice all work with a key touched" {
  set_time_limit(480s)
  tab = open_touch_screen(390, 800)
  touch(tab, "Little", 1)
  wait(300ms)
  (menu, list) = (css("dialog[aria-label=Paused]"), css("dialog.stretches"))
  (trip, practicing) = (css(".place:not(.practice)"), css(".place.practice"))
  for (button, leads_to) in [
    ("Pause", menu),
    ("Start over", css(".title:not(.gone)")),
    ("Practice", list),
    ("The Crates", practicing),
    ("Pause", menu),
    ("Practice", list),
    ("Close", menu),
    ("Leave practice", trip),
    ("Pause", menu),
    ("Carry on", css(".game:not(:has(dialog))")),
  ] {
    expect (button, tab.count(leads_to)) == (button, 0)
    tap(tab, button)
    expect (button, tab.count(leads_to)) == (button, 1)
  }

  for button in ["Go back for it", "Retry stretch"] {
    crawl_until(tab, () => advice_of(tab).ends_with("Space backs up."))
    hold(tab, "-", 0ms)
    tap(tab, button)
    expect advice_of(tab).starts_with("Stop with the small bolt")
  }

  // This button is Stet's own, and is outside the game.
  tab.set_storage_full(true)
  tap(tab, "Turn sound on")
  expect tab.is_visible("Dismiss")
  tap(tab, "Dismiss")
  wait(1s)
  expect not tab.is_visible("Dismiss")
}

test "a touch that scrolls or is interrupted works nothing, though it's still on its button" {
  set_time_limit(240s)
  tab = open_touch_screen(568, 320)
  tab.tap("Practice")
  is_alone = each(true, false)
  top = tab.bounding_box("The Crates").y
  tab.finger_down("The Crates", 10.0, 36.0, finger: spare_finger)
  if not is_alone {
    touch(tab, css("dialog h2"), 1)
    tab.finger_up()
  }

  if each(true, false) {
    tab.cancel_touch()
  } else {
    tab.finger_move("The Crates", 10.0, 4.0, finger: spare_finger)
    tab.finger_up(finger: spare_finger)
    expect tab.bounding_box("The Crates").y < top
  }

  expect tab.count(css("dialog.stretches")) == 1
}
