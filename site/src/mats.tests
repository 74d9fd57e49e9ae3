// Page tests of the rest mats.
import test_tabs { css }
import ./driver { drawn_x, open_slow_tab, practice }
import ./rules/factory { Stretch }

with test_tabs

test "a trip has three mats, all in the Stamping Line and behind the hand, and practice has none" {
  tab = open_slow_tab()
  expect tab.texts(css(".mat")) == ["REST", "REST", "REST"]
  middles = [1, 2, 3].map(n => drawn_x(tab, ".mats > :nth-child({n})") - Stretch.presses.left())
  expect middles == [130.0, 680.0, 1180.0]

  // The bolts are drawn with the hand.
  expect tab.count(css(".mats ~ .player")) == 1 and tab.count(css(".mats ~ .player .bolt")) == 3

  practice(tab, each(Stretch.all))
  expect tab.count(css(".mat")) == 0
  tab.press("p")
  tab.click("Leave practice")
  expect tab.count(css(".mat")) == 3
}
