// Page tests of the roll beside the keys, and of the charts at the finish.
import test_tabs { BrowserTab, css }
import ./driver { drum, hold, open_muted_tab }

with test_tabs

fn bar_of(tab: BrowserTab, finger: Str) -> List<Int> {
  ["x", "width", "y"].filter_map(
    name => tab.attribute(css(".rhythm rect.{finger}"), name)?.to_int()
  )
}

test "the roll draws each key in its own row, for as long as it was held" {
  tab = open_muted_tab()
  expect tab.texts(css(".rhythm p")) == ["Your gait: Resting"]
  hold(tab, "S", 500ms)
  hold(tab, "SF", 500ms)
  hold(tab, "F", 1s)
  hold(tab, "-", 500ms)

  // There are 240 ticks in a second, and 4 in a frame.
  [ring_start, ring_ticks, 11] = bar_of(tab, "ring") else panic("the ring finger isn't in row 2")
  [index_start, index_ticks, 31] =
    bar_of(tab, "index") else panic("the index finger isn't in row 4")
  expect ring_start == 0 and (ring_ticks - 240).abs() <= 5
  expect (index_start - 120).abs() <= 5 and (index_ticks - 360).abs() <= 5

  drum(tab, "D A", 3)
  expect tab.texts(css(".rhythm p")) == ["Your gait: Walk A › D"]
}
