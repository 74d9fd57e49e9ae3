// Page tests of the five finger keys and the three shortcuts.
import test_tabs { BrowserTab, css, wait }
import ./driver { clock_of, drum, hand_x, hold, is_paused, open_muted_tab, open_slow_tab, pressed }
import ./rules/game { Game }
import ./rules/player { chord }

with test_tabs

test "each key curls its own finger, and no other" {
  (key, label, name) = each(
    ("a", "Little", "little"),
    ("s", "Ring", "ring"),
    ("d", "Middle", "middle"),
    ("f", "Index", "index"),
    ("space", "Thumb", "thumb"),
  )

  tab = open_muted_tab()
  tab.key_down(key)
  expect pressed(tab) == [label]
  expect tab.count(css(".finger.down")) == 1 and tab.count(css(".finger.down.{name}")) == 1
  tab.key_up(key)
  expect pressed(tab) == [] and tab.count(css(".finger.down")) == 0
}

test "drumming the fingers crawls forward, and the thumb backs up" {
  tab = open_muted_tab()
  start = hand_x(tab)
  drum(tab, "AS DF", 3)
  expect tab.count(css(".finger .hold")) == 2
  hold(tab, "-", 1s)
  furthest = hand_x(tab)
  expect furthest > start + 300.0
  drum(tab, "_ -", 3)
  expect hand_x(tab) < furthest - 100.0
}

test "each key moves the hand just as far as the rules say that its finger does" {
  keys = each("A", "S", "D", "F", "_", "-")
  tab = open_muted_tab()
  start = hand_x(tab)
  hold(tab, keys, 2s)

  var game = Game()
  for _ in 0..480 { game.advance(chord(keys)) }
  expect (hand_x(tab) - start - (game.x() - Game().x())).abs() < 0.2
}

test "a shortcut of the browser's curls no finger" {
  tab = open_muted_tab()
  tab.press(each("ctrl+s", "alt+d", "meta+f"))
  wait(200ms)
  expect clock_of(tab) == "0:00.0"
}

// Whether the game is paused, whether it's muted, and where the hand is.
fn state_of(tab: BrowserTab) -> (Int, Int, F64) {
  (tab.count(css("dialog")), tab.count(css("[aria-label='Turn sound on']")), hand_x(tab))
}

test "a key that's held until it repeats does its job just once, wherever the focus is" {
  set_time_limit(120s)
  tab = open_slow_tab()
  hold(tab, "D", 100ms)
  tab.focus(each("Retry stretch", "Pause"))
  key = each("f", "space", "backspace", "p", "m", "enter")
  tab.key_down(key)
  wait(300ms)
  if each(false, true) and tab.count(css("dialog")) == 0 { tab.click("Pause") }

  before = state_of(tab)
  tab.key_repeat(key)
  tab.key_up(key)
  expect state_of(tab) == before
}

test "the game stays paused when the thumb that was holding Space lets go" {
  tab = open_muted_tab()
  hold(tab, "_F", 300ms)
  tab.click("Pause")
  tab.key_repeat("space")
  tab.key_up("space")
  wait(1s)
  expect tab.is_visible("Carry on")

  // A new press of Space does work the button.
  tab.press("space")
  expect not tab.is_visible("Carry on")
}

test "M, P and Backspace work in the menu that lists them" {
  tab = open_slow_tab()
  start = hand_x(tab)
  drum(tab, "AS DF", 3)
  hold(tab, "-", 500ms)
  tab.press("p")
  tab.press("m")
  expect tab.stored(:local, "is_muted") == "false" and is_paused(tab)

  time = clock_of(tab)
  tab.key_down("p")
  for _ in 0..3 {
    tab.key_repeat("p")
    expect not is_paused(tab)
  }

  tab.key_up("p")
  wait(300ms)
  expect clock_of(tab) > time and hand_x(tab) > start + 300.0

  tab.press("p")
  tab.press("backspace")
  expect not is_paused(tab) and hand_x(tab) == start
}

test "each key that the menu lists does its job there once, wherever the focus is" {
  set_time_limit(120s)
  tab = open_slow_tab()
  start = hand_x(tab)
  if each(false, true) { drum(tab, "AS DF", 1) }
  hold(tab, "-", 500ms)
  can_retry = tab.is_enabled("Retry stretch")
  tab.press("p")
  tab.focus(each("Carry on", "Start over"))
  listed = tab.texts(css("dialog kbd kbd"))
  expect listed == ["Backspace", "P", "M"]

  key = listed[each(0..3)].lower_ascii()
  x = hand_x(tab)
  expected = match key {
    "backspace" if can_retry => (false, "true", start)
    "p" => (false, "true", x)
    "m" => (true, "false", x)
    else => (true, "true", x)
  }

  tab.key_down(key)
  for _ in 0..2 {
    expect (is_paused(tab), tab.stored(:local, "is_muted") else "", hand_x(tab)) == expected
    tab.key_repeat(key)
  }

  tab.key_up(key)
  expect (is_paused(tab), tab.stored(:local, "is_muted") else "", hand_x(tab)) == expected
}

test "the menu says how to finish on four keys" {
  tab = open_slow_tab()
  tab.press("p")
  expect tab.is_visible(
    "To finish on four keys, relay the large bolt: pinch it, drop it, crawl on and pinch again."
  )
}

test "M works in the list of stretches, and leaves it open" {
  tab = open_slow_tab()
  tab.click("Practice")
  for is_muted in ["false", "true"] {
    tab.press("m")
    expect tab.stored(:local, "is_muted") == is_muted and tab.is_visible("Practice a stretch")
  }
}
