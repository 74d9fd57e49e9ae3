// Page tests of the finish.
import test_tabs { css, wait }
import ./driver { charted_ticks, clock_of, finish_trip, hold, manifest, open_slow_tab }
import ./rules/factory { Stretch }
import ./views/words { clock }

with test_tabs

test "doing what the advice says gets the hand back on the robot" {
  set_time_limit(240s)
  tab = open_slow_tab()
  expect tab.count(css(".socket.filled")) == 0 and tab.count(css(".robot.happy")) == 0
  finish_trip(tab)
  wait(1s)
  expect manifest(tab) == ["Small bolt delivered", "Medium bolt delivered", "Large bolt delivered"]
  expect tab.count(css(".socket.filled")) == 3 and tab.count(css(".robot.happy")) == 1
  expect tab.count(css(".finger .hold")) == 0

  time = clock_of(tab)
  hold(tab, "-", 3s)
  expect tab.texts(css(".results h2")) == ["Back on the wrist in {time}"]
  expect tab.is_visible("That's your best yet. Here's your rhythm for each stretch.")
  record = tab.stored(:local, "record") else panic("no time was saved")
  tab.store(:local, "record", `{"best_ticks":2400}`)
  expect tab.is_visible("Your best is 0:10.0. Here's your rhythm for each stretch.")
  tab.store(:local, "record", record)

  expect tab.texts(css(".chart h3")) == [
    "1 The Workbench",
    "2 The Parts Bay",
    "3 The Crates",
    "4 The Conveyor",
    "5 The Oil Spill",
    "6 The Stamping Line",
    "7 The Last Yard",
  ]
  expect tab.texts(css("#chart-bench .gait")) == ["Trot AS › DF"]
  expect tab.texts(css("#chart-conveyor .gait")) == ["Walk A › S"]
  expect tab.texts(css("#chart-home .gait")) == ["Hop A"]
  expect ["bench", "parts", "conveyor", "home"].map(
    name => tab.count(css("#chart-{name} rect.grasping"))
  ) == [0, 2, 3, 4]

  // On the workbench, two fingers pulled every 72 ticks from the first moment.
  pulls = 2 * charted_ticks(tab, :bench).ceil_div(72)
  expect tab.count(css("#chart-bench rect")) == pulls
  expect tab.texts(css("#chart-bench .figures"))
    == ["{pulls} pulls in {clock(charted_ticks(tab, :bench))}"]

  // The two that were down as the hand left it are drawn in the parts bay too, but not counted.
  expect tab.count(css("#chart-parts rect[x='0']")) == 2
  begun = tab.count(css("#chart-parts rect")) - tab.count(css("#chart-parts rect.grasping")) - 2
  expect tab.texts(css("#chart-parts .figures"))
    == ["{begun} pulls in {clock(charted_ticks(tab, :parts))}"]
  expect clock(Stretch.all.sum(stretch => charted_ticks(tab, stretch))) == time

  // The robot drums the workbench's rhythm back, until that ends or the player takes over.
  tab.click("Play The Workbench")
  wait(200ms)
  expect tab.texts(css(".finger.down")) == ["A", "S"]
    and tab.count(css("#chart-bench .playhead")) == 1
  wait(300ms)
  expect tab.texts(css(".finger.down")) == ["D", "F"]
  wait(7s)
  expect tab.count(css(".playhead")) == 0
  tab.click("Play The Conveyor")
  tab.key_down("d")
  wait(200ms)
  expect tab.count(css(".playhead")) == 0 and tab.texts(css(".finger.down")) == ["D"]
  tab.key_up("d")

  tab.click("Play The Crates")
  tab.click("Fall off again")
  expect tab.count(css(".finger.down")) == 0
  expect manifest(tab) == ["Small bolt missing", "Medium bolt missing", "Large bolt missing"]
  expect tab.count(css(".results")) == 0 and tab.count(css(".robot.happy")) == 0
  tab.reload()
  expect tab.is_visible("Your best trip took {time}.")
}
