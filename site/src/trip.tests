// Page tests that go a long way across the factory.
import test_tabs { BrowserTab, becomes_true, css, open_tab, wait }
import ./driver {
  advice_of, charted_ticks, clock_of, crawl_until, drawn_x, drum, finish_trip, first_bolt_x, hand_x,
  hold, manifest, open_slow_tab, pick_up_small_bolt,
}
import ./rules/factory { Stretch, chutes }
import ./rules/player { carry_for, keys_at }
import ./rules/press { presses }
import ./views/words { clock }

with test_tabs

test "doing what the advice says gets the hand back on the robot" {
  set_time_limit(240s)
  tab = open_slow_tab()
  expect tab.count(css(".socket.filled")) == 0 and tab.count(css(".robot.happy")) == 0
  finish_trip(tab)
  wait(1s)
  expect manifest(tab) == ["Small bolt delivered", "Medium bolt delivered", "Large bolt delivered"]
  expect tab.count(css(".socket.filled")) == 3 and tab.count(css(".robot.happy")) == 1
  expect tab.count(css(".finger .hold")) == 0

  time = clock_of(tab)
  hold(tab, "-", 3s)
  expect tab.texts(css(".results h2")) == ["Back on the wrist in {time}"]
  expect tab.is_visible("That's your best yet. Here's your rhythm for each stretch.")
  record = tab.stored(:local, "record") else panic("no time was saved")
  tab.store(:local, "record", `{"best_ticks":2400}`)
  expect tab.is_visible("Your best is 0:10.0. Here's your rhythm for each stretch.")
  tab.store(:local, "record", record)

  expect tab.texts(css(".chart h3")) == [
    "1 The Workbench",
    "2 The Parts Bay",
    "3 The Crates",
    "4 The Conveyor",
    "5 The Oil Spill",
    "6 The Stamping Line",
    "7 The Last Yard",
  ]
  expect tab.texts(css("#chart-bench .gait")) == ["Trot AS › DF"]
  expect tab.texts(css("#chart-conveyor .gait")) == ["Walk A › S"]
  expect tab.texts(css("#chart-home .gait")) == ["Hop A"]
  expect ["bench", "parts", "conveyor", "home"].map(
    name => tab.count(css("#chart-{name} rect.grasping"))
  ) == [0, 2, 3, 4]

  // On the workbench, two fingers pulled every 72 ticks from the first moment.
  pulls = 2 * charted_ticks(tab, :bench).ceil_div(72)
  expect tab.count(css("#chart-bench rect")) == pulls
  expect tab.texts(css("#chart-bench .figures"))
    == ["{pulls} pulls in {clock(charted_ticks(tab, :bench))}"]

  // The two that were down as the hand left it are drawn in the parts bay too, but not counted.
  expect tab.count(css("#chart-parts rect[x='0']")) == 2
  begun = tab.count(css("#chart-parts rect")) - tab.count(css("#chart-parts rect.grasping")) - 2
  expect tab.texts(css("#chart-parts .figures"))
    == ["{begun} pulls in {clock(charted_ticks(tab, :parts))}"]
  expect clock(Stretch.all.sum(stretch => charted_ticks(tab, stretch))) == time

  // The robot drums the workbench's rhythm back, until that ends or the player takes over.
  tab.click("Play The Workbench")
  wait(200ms)
  expect tab.texts(css(".finger.down")) == ["A", "S"]
    and tab.count(css("#chart-bench .playhead")) == 1
  wait(300ms)
  expect tab.texts(css(".finger.down")) == ["D", "F"]
  wait(7s)
  expect tab.count(css(".playhead")) == 0
  tab.click("Play The Conveyor")
  tab.key_down("d")
  wait(200ms)
  expect tab.count(css(".playhead")) == 0 and tab.texts(css(".finger.down")) == ["D"]
  tab.key_up("d")

  tab.click("Play The Crates")
  tab.click("Fall off again")
  expect tab.count(css(".finger.down")) == 0
  expect manifest(tab) == ["Small bolt missing", "Medium bolt missing", "Large bolt missing"]
  expect tab.count(css(".results")) == 0 and tab.count(css(".robot.happy")) == 0
  tab.reload()
  expect tab.is_visible("Your best trip took {time}.")
}

test "a bolt is carried only while both sides pinch it" {
  set_time_limit(120s)
  tab = open_slow_tab()
  crawl_until(tab, () => advice_of(tab) == "Pinch it! Hold down Space and one finger.")
  hold(tab, "_", 400ms)
  expect manifest(tab)[0] == "Small bolt missing"

  hold(tab, "_ASDF", 400ms)
  expect manifest(tab)[0] == "Small bolt in hand"
  expect advice_of(tab)
    == "You need more legs. Pinch with just Space and one finger, and walk on the rest."

  hold(tab, "_S", 400ms)
  expect advice_of(tab) == "Keep pinching, and walk to the chute on A, D, F in turn."
  expect tab.texts(css(".key.grasping b")) == ["S", "Space"]
  picked_up_at = drawn_x(tab, ".bolt.held")
  drum(tab, "_SD _SF", 2)
  expect drawn_x(tab, ".bolt.held") > picked_up_at + 150.0

  // Letting go of every key drops the bolt, and it can be picked up again.
  hold(tab, "-", 500ms)
  expect manifest(tab)[0] == "Small bolt missing"
  hold(tab, "_F", 400ms)
  expect manifest(tab)[0] == "Small bolt in hand"
  hold(tab, "F", 100ms)
  expect manifest(tab)[0] == "Small bolt missing"
}

// Carries the small bolt toward its chute at a trot, a frame at a time, until the page is as
// wanted.
fn trot_with_bolt(tab: BrowserTab, is_done: fn(Int) -> Bool) -> Int {
  pick_up_small_bolt(tab)
  tab.set_frame_rate(50)
  for frame in 0..600 {
    if is_done(frame) { return frame }
    hold(tab, keys_at(frame / 13, carry_for(:small)), 20ms)
  }

  panic("the hand has got to {hand_x(tab)}, being told: {advice_of(tab)}")
}

test "letting go in the last frame that says to still sends the bolt to the wrist" {
  set_time_limit(120s)
  let_go = "Let go, and the chute will send it to the wrist."
  rehearsal = open_slow_tab()
  var last_frame = 0
  _ = trot_with_bolt(rehearsal, frame => {
    if advice_of(rehearsal) == let_go { last_frame = frame }
    drawn_x(rehearsal, ".bolt.held") > chutes[0].x + 120.0
  })

  rehearsal.close()

  // This tab finds the sound already off.
  tab = open_tab("/")
  tab.set_frame_rate(10)
  _ = trot_with_bolt(tab, frame => frame == last_frame)
  expect advice_of(tab) == let_go
  hold(tab, "-", 1s)
  expect manifest(tab)[0] == "Small bolt delivered"
}

test "a bolt that's carried past its chute can be gone back for, even once it's dropped" {
  set_time_limit(120s)
  tab = open_slow_tab()
  found_at = first_bolt_x(tab)
  _ = trot_with_bolt(tab, _ => drawn_x(tab, ".bolt.held") > chutes[0].x + 130.0)
  for keys in ["_F", "-"] {
    hold(tab, keys, 1s)
    expect advice_of(tab) == "You've carried the small bolt past its chute."
    expect tab.is_visible("Go back for it")
  }

  time = clock_of(tab)
  tab.click("Go back for it")
  expect hand_x(tab).is_near(Stretch.parts.start().x, 5.0)
  expect first_bolt_x(tab) == found_at
  expect clock_of(tab) == time
  wait(1s)
  expect clock_of(tab) > time
}

test "Backspace just inside a stretch doesn't carry the hand forward" {
  tab = open_slow_tab()
  crawl_until(tab, () => tab.texts(css(".place")) == ["2 of 7 The Parts Bay"])
  x = hand_x(tab)
  expect x < Stretch.parts.start().x - 20.0
  tab.press("backspace")
  expect hand_x(tab) == x
}

test "a hand that skips the bolts is flattened if it dawdles, refused, and sent back" {
  set_time_limit(240s)
  tab = open_slow_tab()
  crawl_until(tab, () => advice_of(tab) == "The small bolt is behind you. Space backs up.")
  crawl_until(tab, () => hand_x(tab) > presses[0].anvil.x - 100.0)
  hold(tab, "-", 100ms)
  expect becomes_true(4s, () => advice_of(tab).starts_with("Flattened!"))
  wait(1500ms)
  expect hand_x(tab).is_near(Stretch.presses.start().x, 5.0)

  crawl_until(tab, () => advice_of(tab) == "The wrist won't take you without the small bolt.")
  hold(tab, "-", 4s)
  expect tab.count(css(".results")) == 0 and tab.count(css(".socket.filled")) == 0
  expect tab.texts(css(".place")) == ["7 of 7 The Last Yard"]
  tab.click("Go back for it")
  wait(100ms)
  expect tab.texts(css(".place")) == ["2 of 7 The Parts Bay"]

  // The hand is set down 130 into the 1,560 of the parts bay.
  widths = [1, 2, 3].map(n => tab.attribute(css(".leg:nth-child({n}) div"), "style") else "")
  expect widths.map(style => style.replace(" ", "").replace(";", ""))
    == ["width:100%", "width:8%", "width:0%"]
  expect advice_of(tab)
    == "Stop with the small bolt under your knuckles. It takes Space and one finger."
}
