// Page tests of every way to stop playing: pausing, leaving, and having a touch interrupted.
import test_tabs { BrowserTab, css, wait }
import ./driver {
  advice_of, carry_onto_belt, clock_of, crawl_to_bolt, drum_to_line, finish_trip, first_bolt_x,
  follow_advice, hand_x, hold, is_paused, let_go_of, manifest, open_muted_tab, open_slow_tab,
  open_touch_screen, pick_up_small_bolt, picture_of, pinch_by_touch, practice, pressed, touch,
}
import ./rules/factory { Stretch }
import ./rules/player { chord }

with test_tabs

// The Command key comes first when someone leaves a Mac's window by the keyboard. A call takes the
// touches away a moment before it hides the page.
type Stop = pause_key | pause_button | other_tab | other_window | other_page | call

// Stops playing for a time, and comes back to the page. Only Chromium restores a page that
// has been left, so a test of :other_page opens a touch screen, which runs there.
fn stop_playing(tab: BrowserTab, stop: Stop, time: Duration = 5s, is_touching: Bool = false) {
  if stop == :other_window or (stop == :call and is_touching) {
    if stop == :call { tab.cancel_touch() } else { tab.press("meta+j") }
    wait(300ms)
  }

  match stop {
    :pause_key => tab.press("p")
    :pause_button => tab.click("Pause")
    :other_page => tab.visit("/elsewhere")
    :other_tab | :other_window | :call => tab.hide()
  }

  wait(time)
  match stop {
    :pause_key | :pause_button => {}
    :other_page => tab.back()
    :other_tab | :other_window | :call => tab.show()
  }
}

test "leaving the window lets go of the keys, and pauses" {
  tab = open_muted_tab()
  hold(tab, "AF", 200ms)
  stop_playing(tab, :other_tab)
  expect pressed(tab) == [] and tab.is_visible("Carry on")
}

test "the Command key lets go of the others, since a Mac won't report them coming up" {
  tab = open_muted_tab()
  hold(tab, "SF", 100ms)
  tab.press("meta+j")
  expect pressed(tab) == []
}

test "a pause lets go of the touches" {
  set_time_limit(120s)
  tab = open_slow_tab()
  touch(tab, "Index", 1)
  touch(tab, "Thumb", 2)
  expect pressed(tab) == ["Index", "Thumb"]
  tab.press("p")
  expect pressed(tab) == []
}

test "with an empty hand too, being away costs no time, and leaves no finger held" {
  set_time_limit(120s)
  tab = open_touch_screen(390, 800)
  hold(tab, "AF", 500ms)
  time = clock_of(tab)
  stop_playing(tab, each(:other_tab, :other_page))
  wait(1s)
  expect is_paused(tab) and clock_of(tab) == time and pressed(tab) == []
}

test "changing tabs at the title or at the finish opens no menu, and keeps the charts" {
  set_time_limit(240s)
  tab = open_slow_tab()
  stop_playing(tab, :other_tab)
  wait(1s)
  expect tab.count(css("dialog")) == 0 and tab.count(css(".title:not(.gone)")) == 1

  finish_trip(tab)
  wait(4s)
  stop_playing(tab, :other_tab)
  wait(1s)
  expect tab.count(css("dialog")) == 0 and tab.count(css(".chart")) == 7
}

test "changing tabs at an attempt's result changes nothing" {
  tab = open_slow_tab()
  practice(tab, :bench)
  drum_to_line(tab, "A S D F")
  before = (tab.screen(), hand_x(tab))
  stop_playing(tab, :other_tab)
  wait(1s)
  expect (tab.screen(), hand_x(tab)) == before
}

test "after a pause with a bolt in hand, nothing moves until it's pinched again" {
  set_time_limit(240s)
  tab = open_slow_tab()
  carry_onto_belt(tab)
  before = picture_of(tab)
  expect not before.has(none)
  tab.press("p")
  let_go_of(tab, "_DFS")
  tab.press("p")
  expect not is_paused(tab)
  for (keys, time) in [("-", 5s), ("A", 1s), ("_D", 1s)] {
    hold(tab, keys, time)
    expect manifest(tab)[1] == "Medium bolt in hand"
    expect advice_of(tab) == "Hold Space, D and F to carry on."
    expect picture_of(tab) == before
  }

  time = clock_of(tab)
  hold(tab, "_DF", 500ms)
  expect clock_of(tab) > time and manifest(tab)[1] == "Medium bolt in hand"
  hold(tab, "DF", 100ms)
  expect manifest(tab)[1] == "Medium bolt missing"
}

test "however the game is paused and carried on, that costs no bolt and no time" {
  set_time_limit(240s)
  (pinch, names) =
    each(("_F", "Space and F"), ("_AD", "Space, A and D"), ("_ASDF", "Space, A, S, D and F"))
  tab = open_slow_tab()
  pick_up_small_bolt(tab, pinch: pinch)
  for stop in [Stop.pause_key, :pause_button, :other_tab, :other_window] {
    for way_out in ["click", "enter", "space", "escape", "p"] {
      time = clock_of(tab)
      stop_playing(tab, stop, time: 300ms)
      expect is_paused(tab)
      let_go_of(tab, pinch)
      if way_out == "click" { tab.click("Carry on") } else { tab.press(way_out) }
      expect not is_paused(tab)

      // Four keys aren't enough, if the fifth is one that was pinching.
      for missing in pinch.chars {
        hold(tab, "_ASDF".replace("{missing}", ""), 200ms)
        expect advice_of(tab) == "Hold {names} to carry on."
        expect clock_of(tab) == time and manifest(tab)[0] == "Small bolt in hand"
        hold(tab, "-", 0ms)
      }

      hold(tab, pinch, 300ms)
      expect clock_of(tab) > time and manifest(tab)[0] == "Small bolt in hand"
    }
  }
}

test "however the player stops, by key or by touch, that costs no bolt and no time" {
  set_time_limit(480s)
  tab = open_touch_screen(390, 800)
  if each(false, true) { practice(tab, :parts) }
  crawl_to_bolt(tab)
  hold(tab, "-", 0ms)
  for stop in Stop.all {
    for keys in ["_F", "_", "-"] {
      // What isn't held by its key is held by a touch.
      hold(tab, keys, 0ms)
      touched = chord("_F").without(chord(keys)).list()
      for i, finger in touched { touch(tab, finger.label, i + 1) }
      started_at = clock_of(tab)
      wait(400ms)
      time = clock_of(tab)
      expect time > started_at

      stop_playing(tab, stop, is_touching: not touched.is_empty())
      wait(1s)
      expect (stop, keys, is_paused(tab), pressed(tab).size) == (stop, keys, true, 0)
      let_go_of(tab, keys)
      if stop != :call {
        for i in 0..touched.size { tab.finger_up(finger: i + 1) }
      }

      tab.tap("Carry on")
      wait(500ms)
      expect advice_of(tab) == "Hold Space and F to carry on." and clock_of(tab) == time
    }
  }
}

test "leaving the window keeps the bolt, through another pause too, until a retry" {
  set_time_limit(120s)
  tab = open_slow_tab()
  found_at = first_bolt_x(tab)
  pick_up_small_bolt(tab)
  stop_playing(tab, :other_tab)
  expect tab.count(css(".advice.early")) == 1
  tab.click("Carry on")
  wait(1s)
  expect tab.count(css(".advice.early")) == 0
  expect advice_of(tab) == "Hold Space and F to carry on." and pressed(tab) == []
  tab.press("p")
  tab.press("p")
  wait(1s)
  expect not is_paused(tab)
  expect advice_of(tab) == "Hold Space and F to carry on."

  time = clock_of(tab)
  tab.press("backspace")
  expect hand_x(tab).is_near(Stretch.parts.start().x, 5.0) and first_bolt_x(tab) == found_at
  wait(1s)
  expect clock_of(tab) > time and pressed(tab) == []
}

test "going to another page and coming back pauses, and keeps the bolt" {
  set_time_limit(240s)
  tab = open_touch_screen(1280, 800)
  pick_up_small_bolt(tab)
  time = clock_of(tab)

  // The keys come up on the other page, so this one never hears of that.
  tab.visit("/elsewhere")
  let_go_of(tab, "_F")
  tab.back()
  wait(1s)
  expect is_paused(tab) and clock_of(tab) == time and pressed(tab) == []
  tab.click("Carry on")
  wait(500ms)
  expect advice_of(tab) == "Hold Space and F to carry on."
  expect manifest(tab)[0] == "Small bolt in hand" and clock_of(tab) == time

  tab.reload()
  expect clock_of(tab) == "0:00.0" and not is_paused(tab)
}

test "a pause in practice waits for the pinch, however it came about" {
  tab = open_slow_tab()
  practice(tab, :parts)
  follow_advice(tab, () => manifest(tab) == ["Small bolt in hand"])
  time = clock_of(tab)
  stop_playing(tab, each(:pause_key, :other_tab))
  let_go_of(tab, "_F")
  tab.click("Practice")
  tab.click("Close")
  tab.click("Carry on")
  wait(2s)
  expect advice_of(tab) == "Hold Space and F to carry on." and clock_of(tab) == time
  hold(tab, "_F", 500ms)
  expect clock_of(tab) > time and manifest(tab) == ["Small bolt in hand"]
}

test "a touch and a key together end the wait after a pause" {
  set_time_limit(120s)
  tab = open_slow_tab()
  pick_up_small_bolt(tab)
  tab.press("p")
  let_go_of(tab, "_F")
  tab.click("Carry on")
  time = clock_of(tab)
  hold(tab, "_", 500ms)
  expect clock_of(tab) == time and advice_of(tab) == "Hold Space and F to carry on."
  touch(tab, "Index", 1)
  wait(500ms)
  expect clock_of(tab) > time and manifest(tab)[0] == "Small bolt in hand"
}

test "starting over ends the wait for a pinch" {
  set_time_limit(120s)
  tab = open_slow_tab()
  pick_up_small_bolt(tab)
  tab.press("p")
  let_go_of(tab, "_F")
  tab.click("Start over")
  wait(1s)
  hold(tab, "A", 1050ms)
  expect clock_of(tab) == "0:01.0" and advice_of(tab).starts_with("Hold A, S, D or F to pull")
}

test "an interruption lets go of every touch, and of no key" {
  set_time_limit(120s)
  tab = open_slow_tab()
  tab.key_down("a")
  touch(tab, "Index", 1)
  touch(tab, "Thumb", 2)
  expect pressed(tab) == ["Little", "Index", "Thumb"]
  tab.cancel_touch()
  expect pressed(tab) == ["Little"]
  touch(tab, "Ring", 1)
  expect pressed(tab) == ["Little", "Ring"]
}

test "an interrupted pinch is waited for, and an interrupted leg just uncurls" {
  set_time_limit(240s)
  tab = open_touch_screen(390, 800)
  pinch_by_touch(tab)
  time = clock_of(tab)
  tab.cancel_touch()
  wait(2s)
  expect manifest(tab)[0] == "Small bolt in hand" and clock_of(tab) == time
  expect advice_of(tab) == "Hold Space and F to carry on." and not is_paused(tab)

  touch(tab, "Thumb", 1)
  touch(tab, "Index", 2)
  wait(500ms)
  expect manifest(tab)[0] == "Small bolt in hand" and clock_of(tab) > time
  for finger in 1..=2 { tab.finger_up(finger: finger) }
  wait(200ms)
  expect manifest(tab)[0] == "Small bolt missing"

  touch(tab, "Little", 1)
  wait(200ms)
  expect tab.texts(css(".finger.down")) == ["A"]
  later = clock_of(tab)
  tab.cancel_touch()
  wait(500ms)
  expect tab.count(css(".finger.down")) == 0 and clock_of(tab) > later and not is_paused(tab)
}

test "an interrupted leg leaves the keyboard's pinch alone, and the clock runs on" {
  set_time_limit(240s)
  tab = open_touch_screen(390, 800)
  pick_up_small_bolt(tab)
  touch(tab, "Little", 1)
  wait(200ms)
  expect tab.count(css(".finger.down.little")) == 1
  tab.cancel_touch()
  time = clock_of(tab)
  wait(500ms)
  expect tab.count(css(".finger.down.little")) == 0 and manifest(tab)[0] == "Small bolt in hand"
  expect clock_of(tab) > time
  expect advice_of(tab) == "Keep pinching, and walk to the chute on A, S, D in turn."
}
