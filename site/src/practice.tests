// Page tests of choosing a stretch, making attempts at it, and leaving.
import test_tabs { BrowserTab, becomes_true, css, wait }
import ./driver {
  advice_of, clock_of, crawl_until, drawn_x, drum, follow_advice, hand_x, hold, is_paused,
  let_go_of, manifest, open_slow_tab, practice, pressed,
}
import ./rules/factory { Stretch, dock }
import ./rules/press { presses }

with test_tabs

fn place_of(tab: BrowserTab) -> Text { tab.texts(css(".place")).join("") }

// Where the belt and the first press are drawn.
fn machines_of(tab: BrowserTab) -> List<Text?> {
  [tab.attribute(css(".presses > :first-child"), "transform")]
    + if tab.count(css(".slats ~ .slats")) == 1 {
      [tab.attribute(css(".slats ~ .slats"), "d")]
    } else {
      []
    }
}

// The hand is at the stretch's start with an empty chart, and stays there with the clock at zero.
fn expect_fresh_attempt(tab: BrowserTab, stretch: Stretch) {
  for _ in 0..2 {
    expect place_of(tab) == "Practice {stretch.title}" and clock_of(tab) == "0:00.0"
    expect hand_x(tab).is_near(stretch.start().x, 5.0) and tab.count(css(".rhythm rect")) == 0
    expect tab.count(css("dialog")) == 0
    wait(1s)
  }
}

test "each stretch can be chosen, and has only its own bolt, and a line at its far end" {
  (stretch, bolts) = each<(Stretch, List<Text>)>(
    (:bench, []),
    (:parts, ["Small bolt missing"]),
    (:crates, []),
    (:conveyor, ["Medium bolt missing"]),
    (:spill, []),
    (:presses, []),
    (:home, ["Large bolt missing"]),
  )

  tab = open_slow_tab()
  expect tab.count(css(".finish-line")) == 0
  tab.click("Practice")
  expect tab.texts(css("dialog li")) == Stretch.all.map(it => "{it.title} No time yet")
  tab.click(stretch.title)
  machines = machines_of(tab)
  expect_fresh_attempt(tab, stretch)
  expect machines_of(tab) == machines
  expect manifest(tab) == bolts and tab.count(css(".stage .bolt")) == bolts.size
  expect tab.count(css(".socket.filled")) == 0 and tab.count(css(".title")) == 0
  expect drawn_x(tab, ".finish-line") == if stretch == :home { dock.x } else { stretch.right() }
}

test "the game stands still while the list is open, and closing it changes nothing" {
  tab = open_slow_tab()
  is_from_menu = each(false, true)
  if is_from_menu {
    drum(tab, "AS DF", 2)
    hold(tab, "-", 100ms)
    tab.press("p")
  }

  before = (tab.screen(), hand_x(tab), machines_of(tab))
  tab.click("Practice")
  for key in ["backspace", "p", "a"] {
    tab.key_down(key)
    wait(1s)
    tab.key_up(key)
  }

  if each(false, true) { tab.click("Close") } else { tab.press("escape") }
  expect (tab.screen(), hand_x(tab), machines_of(tab)) == before and is_paused(tab) == is_from_menu
}

test "a stretch can be chosen by the keyboard, and a key that's only held chooses none" {
  tab = open_slow_tab()
  tab.focus("Practice")
  tab.key_down("enter")
  tab.key_repeat("enter")
  tab.key_up("enter")
  expect tab.is_focused("The Workbench")
  tab.press("tab")
  tab.press(each("enter", "space"))
  expect_fresh_attempt(tab, :parts)
  hold(tab, "F", 1050ms)
  expect clock_of(tab) == "0:01.0"
}

// The clock's reading when the first press lands, if A is tapped after this long.
fn first_landing(tab: BrowserTab, delay: Duration) -> Text {
  wait(delay)
  hold(tab, "A", 100ms)
  hold(tab, "-", 0ms)
  while tab.count(css(".presses > :first-child .sparks")) == 0 { wait(100ms) }
  clock_of(tab)
}

test "the presses wait for the first key, and being flattened begins a fresh attempt" {
  set_time_limit(120s)
  tab = open_slow_tab()
  practice(tab, :presses)
  expect first_landing(tab, each(0s, 2s)) == "0:00.6"
  crawl_until(tab, () => hand_x(tab) > presses[0].anvil.x - 100.0)
  hold(tab, "-", 100ms)
  expect becomes_true(4s, () => advice_of(tab).starts_with("Flattened!"))
  wait(1500ms)
  expect_fresh_attempt(tab, :presses)
}

test "a hand that backs out of the crates is still practicing them, and a retry goes back there" {
  tab = open_slow_tab()
  practice(tab, :crates)
  drum(tab, "_ -", 5)
  expect hand_x(tab) < Stretch.crates.left() and place_of(tab) == "Practice The Crates"
  expect not tab.screen().lower_ascii().contains("bolt") and not tab.has_text(css("main"), "olt")
  expect tab.count(css(".rhythm rect.thumb")) == 5
  match each("key", "button", "menu key", "menu button") {
    "key" => tab.press("backspace")
    "button" => tab.click("Retry stretch")
    "menu key" => for key in ["p", "backspace"] { tab.press(key) }
    else => for label in ["Pause", "Start over"] { tab.click(label) }
  }

  expect_fresh_attempt(tab, :crates)
}

test "going back for a bolt begins a fresh attempt" {
  tab = open_slow_tab()
  practice(tab, :conveyor)
  crawl_until(tab, () => advice_of(tab) == "The medium bolt is behind you. Space backs up.")
  hold(tab, "-", 100ms)
  tab.click("Go back for it")
  expect_fresh_attempt(tab, :conveyor)
}

test "a pause in practice waits for the pinch, however it came about" {
  tab = open_slow_tab()
  practice(tab, :parts)
  follow_advice(tab, () => manifest(tab) == ["Small bolt in hand"])
  time = clock_of(tab)
  if each(true, false) {
    tab.press("p")
  } else {
    tab.hide()
    tab.show()
  }

  let_go_of(tab, "_F")
  tab.click("Practice")
  tab.click("Close")
  tab.click("Carry on")
  wait(2s)
  expect advice_of(tab) == "Hold Space and F to carry on." and clock_of(tab) == time
  hold(tab, "_F", 500ms)
  expect clock_of(tab) > time and manifest(tab) == ["Small bolt in hand"]
}

test "leaving returns to the title, however many stretches were tried" {
  tab = open_slow_tab()
  wait(1s)
  before = (tab.screen(), hand_x(tab), machines_of(tab))
  tab.press("p")
  expect not tab.is_visible("Leave practice")
  tab.press("p")
  for stretch in [Stretch.spill, :crates] {
    practice(tab, stretch)
    drum(tab, "AS DF", 2)
    hold(tab, "-", 100ms)
    tab.press("p")
  }

  tab.click("Leave practice")
  expect (tab.screen(), hand_x(tab), machines_of(tab)) == before
}
