// Page tests of pausing.
import test_tabs { BrowserTab, css, wait }
import ./driver {
  advice_of, carry_onto_belt, clock_of, drum, first_bolt_x, hand_x, hold, is_paused, let_go_of,
  manifest, open_slow_tab, pick_up_small_bolt, picture_of, pressed,
}
import ./rules/factory { Stretch }

with test_tabs

test "after a pause with a bolt in hand, nothing moves until it's pinched again" {
  set_time_limit(240s)
  tab = open_slow_tab()
  carry_onto_belt(tab)
  before = picture_of(tab)
  expect not before.has(none)
  tab.press("p")
  let_go_of(tab, "_DFS")
  tab.press("p")
  expect not is_paused(tab)
  for (keys, time) in [("-", 5s), ("A", 1s), ("_D", 1s)] {
    hold(tab, keys, time)
    expect manifest(tab)[1] == "Medium bolt in hand"
    expect advice_of(tab) == "Hold Space, D and F to carry on."
    expect picture_of(tab) == before
  }

  time = clock_of(tab)
  hold(tab, "_DF", 500ms)
  expect clock_of(tab) > time and manifest(tab)[1] == "Medium bolt in hand"
  hold(tab, "DF", 100ms)
  expect manifest(tab)[1] == "Medium bolt missing"
}

test "leaving the window keeps the bolt, through another pause too, until a retry" {
  set_time_limit(120s)
  tab = open_slow_tab()
  found_at = first_bolt_x(tab)
  pick_up_small_bolt(tab)
  tab.hide()
  tab.show()
  expect tab.count(css(".advice.early")) == 1
  tab.click("Carry on")
  wait(1s)
  expect tab.count(css(".advice.early")) == 0
  expect advice_of(tab) == "Hold Space and F to carry on." and pressed(tab) == []
  tab.press("p")
  tab.press("p")
  wait(1s)
  expect not is_paused(tab)
  expect advice_of(tab) == "Hold Space and F to carry on."

  time = clock_of(tab)
  tab.press("backspace")
  expect hand_x(tab).is_near(Stretch.parts.start().x, 5.0) and first_bolt_x(tab) == found_at
  wait(1s)
  expect clock_of(tab) > time and pressed(tab) == []
}

test "starting over ends the wait for a pinch" {
  set_time_limit(120s)
  tab = open_slow_tab()
  pick_up_small_bolt(tab)
  tab.press("p")
  let_go_of(tab, "_F")
  tab.click("Start over")
  wait(1s)
  hold(tab, "A", 1050ms)
  expect clock_of(tab) == "0:01.0" and advice_of(tab).starts_with("Hold A, S, D or F to pull")
}

// The Command key comes first when someone leaves a Mac's window by the keyboard.
type Interruption = key | button | leaving | switching

fn interrupt(tab: BrowserTab, interruption: Interruption) {
  match interruption {
    :key => tab.press("p")
    :button => tab.click("Pause")
    :leaving => tab.hide()
    :switching => {
      tab.press("meta+j")
      wait(300ms)
      tab.hide()
    }
  }

  wait(300ms)
  if interruption is :leaving | :switching { tab.show() }
  expect is_paused(tab)
}

test "however the game is paused and carried on, that costs no bolt and no time" {
  set_time_limit(240s)
  (pinch, names) =
    each(("_F", "Space and F"), ("_AD", "Space, A and D"), ("_ASDF", "Space, A, S, D and F"))
  tab = open_slow_tab()
  pick_up_small_bolt(tab, pinch: pinch)
  for interruption in Interruption.all {
    for way_out in ["click", "enter", "space", "escape", "p"] {
      time = clock_of(tab)
      interrupt(tab, interruption)
      let_go_of(tab, pinch)
      if way_out == "click" { tab.click("Carry on") } else { tab.press(way_out) }
      expect not is_paused(tab)

      // Four keys aren't enough, if the fifth is one that was pinching.
      for missing in pinch.chars {
        hold(tab, "_ASDF".replace("{missing}", ""), 200ms)
        expect advice_of(tab) == "Hold {names} to carry on."
        expect clock_of(tab) == time and manifest(tab)[0] == "Small bolt in hand"
        hold(tab, "-", 0ms)
      }

      hold(tab, pinch, 300ms)
      expect clock_of(tab) > time and manifest(tab)[0] == "Small bolt in hand"
    }
  }
}

test "the menu says how to finish on four keys" {
  tab = open_slow_tab()
  tab.press("p")
  expect tab.is_visible(
    "To finish on four keys, relay the large bolt: pinch it, drop it, crawl on and pinch again."
  )
}

test "M, P and Backspace work in the menu that lists them" {
  tab = open_slow_tab()
  start = hand_x(tab)
  drum(tab, "AS DF", 3)
  hold(tab, "-", 500ms)
  tab.press("p")
  tab.press("m")
  expect tab.stored(:local, "is_muted") == "false" and is_paused(tab)

  time = clock_of(tab)
  tab.key_down("p")
  for _ in 0..3 {
    tab.key_repeat("p")
    expect not is_paused(tab)
  }

  tab.key_up("p")
  wait(300ms)
  expect clock_of(tab) > time and hand_x(tab) > start + 300.0

  tab.press("p")
  tab.press("backspace")
  expect not is_paused(tab) and hand_x(tab) == start
}

test "each key that the menu lists does its job there once, wherever the focus is" {
  set_time_limit(120s)
  tab = open_slow_tab()
  start = hand_x(tab)
  if each(false, true) { drum(tab, "AS DF", 1) }
  hold(tab, "-", 500ms)
  can_retry = tab.is_enabled("Retry stretch")
  tab.press("p")
  tab.focus(each("Carry on", "Start over"))
  listed = tab.texts(css("dialog kbd kbd"))
  expect listed == ["Backspace", "P", "M"]

  key = listed[each(0..3)].lower_ascii()
  x = hand_x(tab)
  expected = match key {
    "backspace" if can_retry => (false, "true", start)
    "p" => (false, "true", x)
    "m" => (true, "false", x)
    else => (true, "true", x)
  }

  tab.key_down(key)
  for _ in 0..2 {
    expect (is_paused(tab), tab.stored(:local, "is_muted") else "", hand_x(tab)) == expected
    tab.key_repeat(key)
  }

  tab.key_up(key)
  expect (is_paused(tab), tab.stored(:local, "is_muted") else "", hand_x(tab)) == expected
}
