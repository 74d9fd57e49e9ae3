// Page tests of the rest mats.
import test_tabs { BrowserTab, becomes_true, css, wait }
import ./driver {
  advice_of, charted_ticks, clock_of, crawl_until, drawn_x, finish_trip, follow_advice, hand_x,
  hold, is_paused, manifest, open_slow_tab, practice,
}
import ./rules/factory { Stretch }
import ./rules/player { best_before_mats }

with test_tabs

// The palm's place, from the Stamping Line's left edge. The cuff is drawn 4.5 to the left of it.
fn across(tab: BrowserTab, whose: Str = "player") -> F64 {
  drawn_x(tab, ".{whose} .cuff-mount") + 4.5 - Stretch.presses.left()
}

fn is_at(tab: BrowserTab, place: F64) -> Bool { across(tab).is_near(place, 0.5) }

// The clock's reading, which is in whole tenths of a second, as ticks.
fn clock_ticks(tab: BrowserTab) -> Int {
  (minutes, some(tenths)) = clock_of(tab).replace(".", "").cut(':') else panic("it has no colon")
  24 * (
    600 * (minutes.to_int() else panic("no minutes")) + (tenths.to_int() else panic("no tenths"))
  )
}

// Trots most of the way, inches up on one finger at a time, and coasts the rest.
fn come_to_rest_at(tab: BrowserTab, place: F64) {
  crawl_until(tab, () => across(tab) > place - 130.0)
  for beat in 0..40 {
    if across(tab) > place - 42.0 { break }
    hold(tab, ["A", "S", "D", "F"][beat / 2 % 4], 100ms)
  }

  hold(tab, "-", 300ms)
  expect across(tab).is_near(place, 20.0)
}

fn is_flattened(tab: BrowserTab) -> Bool { advice_of(tab).starts_with("Flattened!") }

fn be_flattened_at(tab: BrowserTab, place: F64) {
  come_to_rest_at(tab, place)
  expect becomes_true(4s, () => is_flattened(tab))
  expect becomes_true(1500ms, () => not is_flattened(tab))
}

test "a trip has three mats, all in the Stamping Line and behind the hand, and practice has none" {
  tab = open_slow_tab()
  expect tab.texts(css(".mat")) == ["REST", "REST", "REST"]
  middles = [1, 2, 3].map(n => drawn_x(tab, ".mats > :nth-child({n})") - Stretch.presses.left())
  expect middles == [130.0, 680.0, 1180.0]

  // The bolts are drawn with the hand.
  expect tab.count(css(".mats ~ .player")) == 1 and tab.count(css(".mats ~ .player .bolt")) == 3

  practice(tab, each(Stretch.all))
  expect tab.count(css(".mat")) == 0
  tab.press("p")
  tab.click("Leave practice")
  expect tab.count(css(".mat")) == 3
}

test "a hand that the third press flattens is safe on the third mat, and its trip has seven charts" {
  set_time_limit(240s)
  tab = open_slow_tab()
  follow_advice(tab, () => across(tab) >= 0.0)
  entered = clock_ticks(tab)
  be_flattened_at(tab, 1380.0)
  set_down = clock_ticks(tab)
  for _ in 0..100 {
    expect is_at(tab, 1180.0) and not is_flattened(tab)
    wait(100ms)
  }

  expect (clock_ticks(tab) - set_down - 2400).abs() <= 24
  follow_advice(tab, () => across(tab) >= 1800.0)
  left = clock_ticks(tab)
  finish_trip(tab)
  wait(4s)
  expect tab.count(css(".chart")) == 7

  // Each boundary was noticed up to a stride late, which is 72 ticks.
  expect (charted_ticks(tab, :presses) - (left - entered)).abs() <= 96

  // The longest gap between two pulls has the mishap's 260 ticks, and the ten seconds.
  starts = List.filled_by(tab.count(css("#chart-presses rect")), i => {
    x = tab.attribute(css("#chart-presses rect:nth-of-type({i + 1})"), "x")
    x?.to_int() else panic("a bar has no start")
  })

  resumed = starts.find_where(start => start > set_down - entered) else panic("no keys came after")
  expect resumed > 20 and starts.size - resumed > 6
  expect starts[resumed] - starts[resumed - 1] > 260 + 2400
}

test "a hand that the first or the second press flattens goes to the mat before it" {
  set_time_limit(240s)
  (place, mat) = each((870.0, 680.0), (350.0, 130.0))
  tab = open_slow_tab()
  be_flattened_at(tab, place)
  expect is_at(tab, mat)
}

test "each way to retry goes to the third mat from past the presses, but not from the Last Yard" {
  set_time_limit(240s)
  tab = open_slow_tab()
  for way in ["key", "button", "menu key"] {
    come_to_rest_at(tab, 1700.0)
    time = clock_of(tab)
    match way {
      "key" => tab.press("backspace")
      "button" => tab.click("Retry stretch")
      else => for key in ["p", "backspace"] { tab.press(key) }
    }

    expect is_at(tab, 1180.0) and clock_of(tab) == time and not is_paused(tab)
  }

  crawl_until(tab, () => across(tab) > 2000.0)
  tab.press("backspace")
  expect is_at(tab, 1930.0)
}

test "a mat keeps a delivered bolt, and going back for a missing one still leads to its stretch" {
  set_time_limit(240s)
  tab = open_slow_tab()
  follow_advice(tab, () => manifest(tab)[0] == "Small bolt delivered")
  be_flattened_at(tab, 870.0)
  expect is_at(tab, 680.0)
  expect manifest(tab)[..2] == ["Small bolt delivered", "Medium bolt missing"]
  tab.click("Go back for it")
  expect hand_x(tab).is_near(Stretch.conveyor.start().x, 5.0)
}

test "a best from before the mats has its ghost, and a mishap in practice begins a fresh attempt" {
  set_time_limit(480s)
  tab = open_slow_tab()
  tab.store(:local, "best/presses", best_before_mats)
  tab.reload()
  tab.set_frame_rate(10)
  tab.click("Practice")
  expect tab.texts(css("#best-presses .figures")) == ["0:08.8"]
  tab.click("The Stamping Line")
  expect tab.count(css(".mat")) == 0
  wait(1s)
  hold(tab, "A", 100ms)
  hold(tab, "-", 0ms)
  for _ in 0..100 {
    wait(100ms)
    if clock_of(tab) != "0:08.8" {
      expect (across(tab, whose: "ghostly") >= 1800.0) == (clock_of(tab) > "0:08.8")
    }
  }

  expect clock_of(tab) > "0:09.0"
  tab.press("backspace")

  // The presses wait for a key, and the player would wait for the first press.
  hold(tab, "A", 100ms)
  be_flattened_at(tab, 1380.0)
  wait(1s)
  expect is_at(tab, 130.0) and clock_of(tab) == "0:00.0"
}
