// Page tests of the finish: the robot, the replay and starting over. Its charts are in
// charts.tests.
import test_tabs { css, wait }
import ./driver { clock_of, finish_trip, hold, manifest, open_at_results, open_slow_tab }
import ./rules/factory { Stretch }

with test_tabs

test "doing what the advice says gets the hand back on the robot" {
  set_time_limit(240s)
  tab = open_slow_tab()
  expect tab.count(css(".socket.filled")) == 0 and tab.count(css(".robot.happy")) == 0
  finish_trip(tab)
  wait(1s)
  expect manifest(tab) == ["Small bolt delivered", "Medium bolt delivered", "Large bolt delivered"]
  expect tab.count(css(".socket.filled")) == 3 and tab.count(css(".robot.happy")) == 1
  expect tab.count(css(".finger .hold")) == 0

  time = clock_of(tab)
  hold(tab, "-", 3s)
  expect tab.texts(css(".results h2")) == ["Back on the wrist in {time}"]
}

test "the robot drums a stretch's rhythm back, until that ends or the player takes over" {
  set_time_limit(240s)
  tab = open_at_results()
  tab.click("Play The Workbench")
  wait(200ms)
  expect tab.texts(css(".finger.down")) == ["A", "S"]
    and tab.count(css("#chart-bench .playhead")) == 1
  wait(300ms)
  expect tab.texts(css(".finger.down")) == ["D", "F"]
  wait(7s)
  expect tab.count(css(".playhead")) == 0
  tab.click("Play The Conveyor")
  tab.key_down("d")
  wait(200ms)
  expect tab.count(css(".playhead")) == 0 and tab.texts(css(".finger.down")) == ["D"]
  tab.key_up("d")
}

test "one chart is replayed at a time, and its button stops it" {
  set_time_limit(240s)
  tab = open_at_results()
  for (stretch, other) in [(Stretch.bench, Stretch.crates), (:crates, :bench)] {
    tab.click("Play {stretch.title}")
    wait(200ms)
    expect tab.count(css(".playhead")) == 1
      and tab.count(css("#chart-{stretch.name} .playhead")) == 1
    expect tab.is_visible("Stop {stretch.title}") and not tab.is_visible("Play {stretch.title}")
    expect tab.is_visible("Play {other.title}") and tab.count(css(".finger.down")) > 0
  }

  tab.click("Stop The Crates")
  expect tab.count(css(".playhead")) == 0 and tab.count(css(".finger.down")) == 0
}

test "falling off again stops a replay, and begins a new trip" {
  set_time_limit(240s)
  tab = open_at_results()
  tab.click("Play The Crates")
  tab.click("Fall off again")
  expect tab.count(css(".finger.down")) == 0
  expect manifest(tab) == ["Small bolt missing", "Medium bolt missing", "Large bolt missing"]
  expect tab.count(css(".results")) == 0 and tab.count(css(".robot.happy")) == 0
}
