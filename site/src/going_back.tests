// Page tests of retrying, starting over and being sent back. The rest mats are in mats.tests.
import test_tabs { becomes_true, css, wait }
import ./driver {
  advice_of, clock_of, crawl_until, drum, hand_x, hold, open_muted_tab, open_slow_tab,
}
import ./rules/factory { Stretch }
import ./rules/press { presses }

with test_tabs

test "a retry keeps the clock running, and starting over resets it" {
  tab = open_muted_tab()
  start = hand_x(tab)
  expect tab.is_disabled("Retry stretch")
  drum(tab, "AS DF", 3)
  hold(tab, "-", 250ms)
  if each(true, false) { tab.press("backspace") } else { tab.click("Retry stretch") }
  expect hand_x(tab) == start and clock_of(tab) == "0:02.0"

  // Space is still the thumb, even if a button has the focus.
  drum(tab, "F -", 2)
  tab.press("space")
  expect hand_x(tab) > start + 50.0

  tab.click("Pause")
  tab.click("Start over")
  expect hand_x(tab) == start and clock_of(tab) == "0:00.0"
}

test "Backspace just inside a stretch doesn't carry the hand forward" {
  tab = open_slow_tab()
  crawl_until(tab, () => tab.texts(css(".place")) == ["2 of 7 The Parts Bay"])
  x = hand_x(tab)
  expect x < Stretch.parts.start().x - 20.0
  tab.press("backspace")
  expect hand_x(tab) == x
}

test "a hand that skips the bolts is flattened if it dawdles, refused, and sent back" {
  set_time_limit(240s)
  tab = open_slow_tab()
  crawl_until(tab, () => advice_of(tab) == "The small bolt is behind you. Space backs up.")
  crawl_until(tab, () => hand_x(tab) > presses[0].anvil.x - 100.0)
  hold(tab, "-", 100ms)
  expect becomes_true(4s, () => advice_of(tab).starts_with("Flattened!"))
  wait(1500ms)
  expect hand_x(tab).is_near(Stretch.presses.start().x, 5.0)

  crawl_until(tab, () => advice_of(tab) == "The wrist won't take you without the small bolt.")
  hold(tab, "-", 4s)
  expect tab.count(css(".results")) == 0 and tab.count(css(".socket.filled")) == 0
  expect tab.texts(css(".place")) == ["7 of 7 The Last Yard"]
  tab.click("Go back for it")
  wait(100ms)
  expect tab.texts(css(".place")) == ["2 of 7 The Parts Bay"]

  // The hand is set down 130 into the 1,560 of the parts bay.
  widths = [1, 2, 3].map(n => tab.attribute(css(".leg:nth-child({n}) div"), "style") else "")
  expect widths.map(style => style.replace(" ", "").replace(";", ""))
    == ["width:100%", "width:8%", "width:0%"]
  expect advice_of(tab)
    == "Stop with the small bolt under your knuckles. It takes Space and one finger."
}
