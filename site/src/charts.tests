// Page tests of the roll beside the keys, and of the charts at the finish.
import test_tabs { BrowserTab, css }
import ./driver { charted_ticks, drum, hold, open_at_results, open_muted_tab }
import ./rules/factory { Stretch }
import ./views/words { clock }

with test_tabs

fn bar_of(tab: BrowserTab, finger: Str) -> List<Int> {
  ["x", "width", "y"].filter_map(
    name => tab.attribute(css(".rhythm rect.{finger}"), name)?.to_int()
  )
}

test "the roll draws each key in its own row, for as long as it was held" {
  tab = open_muted_tab()
  expect tab.texts(css(".rhythm p")) == ["Your gait: Resting"]
  hold(tab, "S", 500ms)
  hold(tab, "SF", 500ms)
  hold(tab, "F", 1s)
  hold(tab, "-", 500ms)

  // There are 240 ticks in a second, and 4 in a frame.
  [ring_start, ring_ticks, 11] = bar_of(tab, "ring") else panic("the ring finger isn't in row 2")
  [index_start, index_ticks, 31] =
    bar_of(tab, "index") else panic("the index finger isn't in row 4")
  expect ring_start == 0 and (ring_ticks - 240).abs() <= 5
  expect (index_start - 120).abs() <= 5 and (index_ticks - 360).abs() <= 5

  drum(tab, "D A", 3)
  expect tab.texts(css(".rhythm p")) == ["Your gait: Walk A › D"]
}

test "the finish charts each stretch, with its gait, its pulls and its time" {
  set_time_limit(240s)
  tab = open_at_results()
  expect tab.texts(css(".chart h3")) == [
    "1 The Workbench",
    "2 The Parts Bay",
    "3 The Crates",
    "4 The Conveyor",
    "5 The Oil Spill",
    "6 The Stamping Line",
    "7 The Last Yard",
  ]
  expect tab.texts(css("#chart-bench .gait")) == ["Trot AS › DF"]
  expect tab.texts(css("#chart-conveyor .gait")) == ["Walk A › S"]
  expect tab.texts(css("#chart-home .gait")) == ["Hop A"]
  expect ["bench", "parts", "conveyor", "home"].map(
    name => tab.count(css("#chart-{name} rect.grasping"))
  ) == [0, 2, 3, 4]

  // On the workbench, two fingers pulled every 72 ticks from the first moment.
  pulls = 2 * charted_ticks(tab, :bench).ceil_div(72)
  expect tab.count(css("#chart-bench rect")) == pulls
  expect tab.texts(css("#chart-bench .figures"))
    == ["{pulls} pulls in {clock(charted_ticks(tab, :bench))}"]

  // The two that were down as the hand left it are drawn in the parts bay too, but not counted.
  expect tab.count(css("#chart-parts rect[x='0']")) == 2
  begun = tab.count(css("#chart-parts rect")) - tab.count(css("#chart-parts rect.grasping")) - 2
  expect tab.texts(css("#chart-parts .figures"))
    == ["{begun} pulls in {clock(charted_ticks(tab, :parts))}"]
  time = clock(Stretch.all.sum(stretch => charted_ticks(tab, stretch)))
  expect tab.texts(css(".results h2")) == ["Back on the wrist in {time}"]
}
