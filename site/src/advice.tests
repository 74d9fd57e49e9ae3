// Page tests of the advice. Which piece is chosen when is also tested in rules/advice.tests.
import test_tabs { BrowserTab, css, open_tab, wait }
import ./driver {
  advice_of, advised_keys, clock_of, crawl_to_bolt, drawn_x, first_bolt_x, hand_x, has_result, hold,
  manifest, open_slow_tab, pick_up_small_bolt, practice,
}
import ./rules/factory { Stretch, chutes }
import ./rules/player { carry_for, keys_at }

with test_tabs

const first_words = "Rest your left hand on A, S, D, F and Space. Hold a key to curl that finger."

test "the advice is to rest a hand on the keys until one is pressed, and then it's the stretch's tip" {
  (stretch, tip) = each(
    (Stretch.crates, "Hook over each ledge, and heave: more fingers at once, held for longer."),
    (
      Stretch.spill,
      "Nothing grips on oil. Hold each key until its finger hooks in a slot and pulls.",
    ),
    (Stretch.presses, "A red lamp means that a press is about to fall. Rest between them."),
  )

  tab = open_slow_tab()
  wait(500ms)
  expect advice_of(tab) == first_words
  practice(tab, stretch)
  wait(500ms)
  expect advice_of(tab) == first_words
  hold(tab, "A", 200ms)
  expect advice_of(tab) == tip
}

test "the advice is highlighted just when it's time to pinch, or to let go" {
  set_time_limit(120s)
  tab = open_slow_tab()
  practice(tab, :parts)
  var heard = List<(Text, Bool)>()
  for frame in 0..300 {
    if has_result(tab) { break }
    advice = (advice_of(tab), tab.count(css(".advice.urgent")) == 1)
    if heard.last() != advice { heard.push(advice) }
    hold(tab, advised_keys(advice_of(tab), frame / 3), 100ms)
  }

  expect has_result(tab)
  expect heard == [
    (first_words, false),
    ("Stop with the small bolt under your knuckles. It takes Space and one finger.", false),
    ("Pinch it! Hold down Space and one finger.", true),
    ("Keep pinching, and walk to the chute on A, S, D in turn.", false),
    ("Let go, and the chute will send it to the wrist.", true),
    ("The small bolt is delivered. Crawl on!", false),
  ]
}

test "the medium bolt is walked to its chute on two legs, and never hopped there" {
  set_time_limit(120s)
  tab = open_slow_tab()
  practice(tab, :conveyor)
  crawl_to_bolt(tab)
  for keys in ["_ASDF", "_SDF"] {
    hold(tab, keys, 400ms)
    expect advice_of(tab)
      == "You need more legs. Pinch with just Space and two fingers, and walk on the rest."
  }

  hold(tab, "_DF", 100ms)
  expect advice_of(tab) == "Keep pinching, and walk to the chute on A, S in turn."
  var beats = 0
  while not advice_of(tab).starts_with("Let go") {
    hold(tab, keys_at(beats, carry_for(:medium)), 300ms)
    beats += 1
    expect 300ms * beats <= 10s
  }
}

test "the small bolt may keep a spare finger, so long as two legs are left" {
  set_time_limit(120s)
  tab = open_slow_tab()
  practice(tab, :parts)
  crawl_to_bolt(tab)
  hold(tab, "_SDF", 400ms)
  expect advice_of(tab)
    == "You need more legs. Pinch with just Space and one finger, and walk on the rest."
  hold(tab, "_DF", 100ms)
  expect advice_of(tab) == "Keep pinching, and walk to the chute on A, S in turn."
}

test "the large bolt is hopped to its chute, once it has no finger to spare" {
  set_time_limit(120s)
  tab = open_slow_tab()
  practice(tab, :home)
  crawl_to_bolt(tab)
  hold(tab, "_ASDF", 400ms)
  expect advice_of(tab)
    == "You need more legs. Pinch with just Space and three fingers, and walk on the rest."
  hold(tab, "_SDF", 100ms)
  expect advice_of(tab) == "Keep pinching, and hop to the chute on A."
}

// Carries the small bolt toward its chute at a trot, a frame at a time, until the page is as
// wanted.
fn trot_with_bolt(tab: BrowserTab, is_done: fn(Int) -> Bool) -> Int {
  pick_up_small_bolt(tab)
  tab.set_frame_rate(50)
  for frame in 0..600 {
    if is_done(frame) { return frame }
    hold(tab, keys_at(frame / 13, carry_for(:small)), 20ms)
  }

  panic("the hand has got to {hand_x(tab)}, being told: {advice_of(tab)}")
}

test "letting go in the last frame that says to still sends the bolt to the wrist" {
  set_time_limit(120s)
  let_go = "Let go, and the chute will send it to the wrist."
  rehearsal = open_slow_tab()
  var last_frame = 0
  _ = trot_with_bolt(rehearsal, frame => {
    if advice_of(rehearsal) == let_go { last_frame = frame }
    drawn_x(rehearsal, ".bolt.held") > chutes[0].x + 120.0
  })

  rehearsal.close()

  // This tab finds the sound already off.
  tab = open_tab("/")
  tab.set_frame_rate(10)
  _ = trot_with_bolt(tab, frame => frame == last_frame)
  expect advice_of(tab) == let_go
  hold(tab, "-", 1s)
  expect manifest(tab)[0] == "Small bolt delivered"
}

test "a bolt that's carried past its chute can be gone back for, even once it's dropped" {
  set_time_limit(120s)
  tab = open_slow_tab()
  found_at = first_bolt_x(tab)
  _ = trot_with_bolt(tab, _ => drawn_x(tab, ".bolt.held") > chutes[0].x + 130.0)
  for keys in ["_F", "-"] {
    hold(tab, keys, 1s)
    expect advice_of(tab) == "You've carried the small bolt past its chute."
    expect tab.is_visible("Go back for it")
  }

  time = clock_of(tab)
  tab.click("Go back for it")
  expect hand_x(tab).is_near(Stretch.parts.start().x, 5.0)
  expect first_bolt_x(tab) == found_at
  expect clock_of(tab) == time
  wait(1s)
  expect clock_of(tab) > time
}
