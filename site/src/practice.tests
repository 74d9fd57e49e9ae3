// Page tests of choosing a stretch, making attempts at it, and leaving.
import test_tabs { BrowserTab, becomes_true, css, wait }
import ./driver {
  advice_of, carry_onto_belt, clock_of, crawl_until, drawn_x, drum, drum_to_line, finish_trip,
  follow_advice, hand_x, has_result, hold, is_paused, let_go_of, manifest, open_slow_tab,
  picture_of, practice, pressed, result_of,
}
import ./rules/factory { Stretch, dock }
import ./rules/press { presses }

with test_tabs

fn place_of(tab: BrowserTab) -> Text { tab.texts(css(".place")).join("") }

// The hand is at the stretch's start with an empty chart, and stays there with the clock at zero.
fn expect_fresh_attempt(tab: BrowserTab, stretch: Stretch) {
  for _ in 0..2 {
    expect place_of(tab) == "Practice {stretch.title}" and clock_of(tab) == "0:00.0"
    expect hand_x(tab).is_near(stretch.start().x, 5.0) and tab.count(css(".rhythm rect")) == 0
    expect tab.count(css("dialog")) == 0
    wait(1s)
  }
}

test "each stretch can be chosen, and has only its own bolt, and a line at its far end" {
  (stretch, bolts) = each<(Stretch, List<Text>)>(
    (:bench, []),
    (:parts, ["Small bolt missing"]),
    (:crates, []),
    (:conveyor, ["Medium bolt missing"]),
    (:spill, []),
    (:presses, []),
    (:home, ["Large bolt missing"]),
  )

  tab = open_slow_tab()
  expect tab.count(css(".finish-line")) == 0
  tab.click("Practice")
  expect tab.texts(css("dialog li")) == Stretch.all.map(it => "{it.title} No time yet")
  tab.click(stretch.title)
  picture = picture_of(tab)
  expect_fresh_attempt(tab, stretch)
  expect picture_of(tab) == picture
  expect manifest(tab) == bolts and tab.count(css(".stage .bolt")) == bolts.size
  expect tab.count(css(".socket.filled, .ghostly")) == 0 and tab.count(css(".title")) == 0
  expect drawn_x(tab, ".finish-line") == if stretch == :home { dock.x } else { stretch.right() }
}

test "the game stands still while the list is open, and closing it changes nothing" {
  tab = open_slow_tab()
  is_from_menu = each(false, true)
  if is_from_menu {
    drum(tab, "AS DF", 2)
    hold(tab, "-", 100ms)
    tab.press("p")
  }

  before = (tab.screen(), picture_of(tab))
  tab.click("Practice")
  for key in ["backspace", "p", "a"] {
    tab.key_down(key)
    wait(1s)
    tab.key_up(key)
  }

  if each(false, true) { tab.click("Close") } else { tab.press("escape") }
  expect (tab.screen(), picture_of(tab)) == before and is_paused(tab) == is_from_menu
}

test "a stretch can be chosen by the keyboard, and a key that's only held chooses none" {
  tab = open_slow_tab()
  tab.focus("Practice")
  tab.key_down("enter")
  tab.key_repeat("enter")
  tab.key_up("enter")
  expect tab.is_focused("The Workbench")
  tab.press("tab")
  tab.press(each("enter", "space"))
  expect_fresh_attempt(tab, :parts)
  hold(tab, "F", 1050ms)
  expect clock_of(tab) == "0:01.0"
}

// The clock's reading when the first press lands, if A is tapped after this long.
fn first_landing(tab: BrowserTab, delay: Duration) -> Text {
  wait(delay)
  hold(tab, "A", 100ms)
  hold(tab, "-", 0ms)
  while tab.count(css(".presses > :first-child .sparks")) == 0 { wait(100ms) }
  clock_of(tab)
}

test "the presses wait for the first key, and being flattened begins a fresh attempt" {
  set_time_limit(120s)
  tab = open_slow_tab()
  practice(tab, :presses)
  expect first_landing(tab, each(0s, 2s)) == "0:00.6"
  crawl_until(tab, () => hand_x(tab) > presses[0].anvil.x - 100.0)
  hold(tab, "-", 100ms)
  expect becomes_true(4s, () => advice_of(tab).starts_with("Flattened!"))
  wait(1500ms)
  expect_fresh_attempt(tab, :presses)
  expect tab.stored_keys(:local) == ["is_muted"]
}

test "a hand that backs out of the crates is still practicing them, and a retry goes back there" {
  tab = open_slow_tab()
  practice(tab, :crates)
  drum(tab, "_ -", 5)
  expect hand_x(tab) < Stretch.crates.left() and place_of(tab) == "Practice The Crates"
  expect not tab.screen().lower_ascii().contains("bolt") and not tab.has_text(css("main"), "olt")
  expect tab.count(css(".rhythm rect.thumb")) == 5
  match each("key", "button", "menu key", "menu button") {
    "key" => tab.press("backspace")
    "button" => tab.click("Retry stretch")
    "menu key" => for key in ["p", "backspace"] { tab.press(key) }
    else => for label in ["Pause", "Start over"] { tab.click(label) }
  }

  expect_fresh_attempt(tab, :crates)
}

test "going back for a bolt begins a fresh attempt" {
  tab = open_slow_tab()
  practice(tab, :conveyor)
  crawl_until(tab, () => advice_of(tab) == "The medium bolt is behind you. Space backs up.")
  hold(tab, "-", 100ms)
  tab.click("Go back for it")
  camera = drawn_x(tab, ".stage > g:last-child")
  expect_fresh_attempt(tab, :conveyor)
  expect drawn_x(tab, ".stage > g:last-child") == camera
}

test "leaving by the menu opens the trip's own, ready to carry on" {
  tab = open_slow_tab()
  drum(tab, "AS DF", 2)
  hold(tab, "-", 100ms)
  tab.press("p")
  time = clock_of(tab)
  practice(tab, :spill)
  drum(tab, "AS DF", 1)
  hold(tab, "-", 100ms)
  tab.press("p")
  tab.focus("Leave practice")
  tab.press("space")
  wait(1s)
  expect is_paused(tab) and tab.is_focused("Carry on") and clock_of(tab) == time
  tab.press("enter")
  wait(1s)
  expect clock_of(tab) > time and place_of(tab) == "1 of 7 The Workbench"
}

test "leaving returns to the title, however many stretches were tried" {
  tab = open_slow_tab()
  wait(1s)
  before = (tab.screen(), picture_of(tab))
  tab.press("p")
  expect not tab.is_visible("Leave practice")
  tab.press("p")
  for stretch in [Stretch.spill, :crates] {
    practice(tab, stretch)
    drum(tab, "AS DF", 2)
    hold(tab, "-", 100ms)
    tab.press("p")
  }

  tab.click("Leave practice")
  expect (tab.screen(), picture_of(tab)) == before
}

test "the result gives the time, the chart, the gait and the pulls, and no finger key dismisses it" {
  set_time_limit(120s)
  tab = open_slow_tab()
  practice(tab, :bench)
  wait(2s)
  drum_to_line(tab, "A S D F")
  time = clock_of(tab)
  expect "0:07.7" <= time <= "0:08.3"
    and result_of(tab) == ["The Workbench in {time}", "That's your best yet."]
  expect tab.texts(css(".result .gait")) == ["Ripple A › S › D › F"]
  expect tab.texts(css(".result .figures")) == ["{tab.count(css(".result rect"))} pulls in {time}"]

  before = (tab.screen(), hand_x(tab))
  for label in ["Try again", "Stretches", "Leave practice"] {
    tab.focus(label)
    for key in ["space", "a", "s", "d", "f"] {
      tab.key_down(key)
      wait(200ms)
      tab.key_up(key)
    }

    tab.press("shift+space")
  }

  wait(1s)
  expect (tab.screen(), hand_x(tab)) == before
}

test "a result leads to another attempt, to the list or out of practice, by the keyboard" {
  tab = open_slow_tab()
  practice(tab, :parts)
  drum_to_line(tab, "AS DF")
  expect result_of(tab) == ["No time: the small bolt wasn't delivered."]
  expect tab.count(css(".result .roll")) == 0 and tab.is_focused("Try again")
  match each("again", "backspace", "list", "leave") {
    "list" => {
      for key in ["tab", "enter", "escape"] { tab.press(key) }
      expect has_result(tab) and tab.is_focused("Stretches")
      for key in ["enter", "tab", "enter"] { tab.press(key) }
      expect_fresh_attempt(tab, :crates)
    }
    "leave" => {
      for key in ["tab", "tab", "enter"] { tab.press(key) }
      expect place_of(tab) == "1 of 7 The Workbench" and tab.count(css(".title.gone")) == 0
    }
    way => {
      tab.press(if way == "again" { "enter" } else { "backspace" })
      expect_fresh_attempt(tab, :parts)
    }
  }

  expect not has_result(tab)
}

test "an attempt that backed out of its stretch has one chart, which begins with the thumb" {
  tab = open_slow_tab()
  practice(tab, :crates)
  drum(tab, "_ -", 5)
  drum_to_line(tab, "AS DF")
  expect tab.count(css(".result .roll")) == 1 and tab.count(css(".result rect.thumb")) == 5
  expect tab.count(css(".result rect.thumb:nth-of-type(-n + 5)")) == 5
  expect not tab.has_text(css("main"), "olt")
}

test "the robot doesn't take a hand that practices the last yard" {
  set_time_limit(120s)
  tab = open_slow_tab()
  tab.store(:local, "record", `{"best_ticks":19200}`)
  practice(tab, :home)
  follow_advice(tab, () => has_result(tab))
  hold(tab, "-", 4s)
  expect result_of(tab)[0] == "The Last Yard in {clock_of(tab)}"
  expect tab.count(css(".robot.happy, .results")) == 0 and tab.count(css(".socket.filled")) == 1
  tab.click("Leave practice")
  expect tab.is_visible("Your best trip took 1:20.0.")
  expect tab.stored(:local, "record") == `{"best_ticks":19200}`
}

// The finish's words, and where each bar of its charts is drawn.
fn charts_of(tab: BrowserTab) -> List<Text> {
  var drawn = tab.texts(css(".results h2, .chart"))
  for stretch in Stretch.all {
    chart = "#chart-{stretch.name} .paper"
    drawn.push(tab.attribute(css("{chart} svg"), "viewBox") else panic("there's no chart"))
    for bar in 1..=tab.count(css("{chart} rect")) {
      for name in ["x", "y", "width"] {
        drawn.push(tab.attribute(css("{chart} rect:nth-of-type({bar})"), name) else panic("no bar"))
      }
    }
  }

  drawn
}

// Plays a whole trip, with one pause as the medium bolt is carried along the belt.
fn play_trip(tab: BrowserTab, in_the_pause: fn()) {
  carry_onto_belt(tab)
  tab.press("p")
  let_go_of(tab, "_DFS")
  before = (tab.screen(), picture_of(tab))
  in_the_pause()
  expect is_paused(tab)
  expect (tab.screen(), picture_of(tab)) == before
  tab.click("Carry on")
  wait(1s)
  expect advice_of(tab) == "Hold Space, D and F to carry on."
  finish_trip(tab)
  wait(4s)
}

test "practice from a pause or from the finish leaves the trip just as it was" {
  set_time_limit(480s)
  plain = open_slow_tab()
  play_trip(plain, () => {})
  expected = charts_of(plain)
  plain.click("Practice")
  expect plain.texts(css("dialog .figures")) == List.filled(7, "No time yet")
  plain.close()

  tab = open_slow_tab(browser: "another")
  play_trip(tab, () => {
    practice(tab, :parts)
    drum_to_line(tab, "AS DF")
    tab.click("Leave practice")

    // The small bolt went up its chute long ago, and isn't seen to do so again.
    expect tab.count(css(".rising")) == 0
  })

  expect charts_of(tab) == expected and tab.count(css(".rising")) == 2

  // A rhythm that the robot is drumming waits too, and plays no part in the attempt.
  tab.click("Play The Crates")
  wait(500ms)
  before = (tab.screen(), tab.attribute(css(".playhead"), "d"), tab.stored(:local, "record"))
  practice(tab, :bench)
  expect_fresh_attempt(tab, :bench)
  expect pressed(tab) == [] and tab.count(css(".robot.happy, .results")) == 0
  drum_to_line(tab, "AS DF")
  tab.click("Leave practice")
  expect (tab.screen(), tab.attribute(css(".playhead"), "d"), tab.stored(:local, "record"))
    == before
  expect charts_of(tab) == expected and tab.count(css(".robot.happy")) == 1
}
