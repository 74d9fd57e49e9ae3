// Page tests of the advice to a hand that has too many fingers on its bolt.
import test_tabs
import ./driver { advice_of, crawl_to_bolt, hold, open_slow_tab, practice }
import ./rules/player { carry_for, keys_at }

with test_tabs

test "the medium bolt is walked to its chute on two legs, and never hopped there" {
  set_time_limit(120s)
  tab = open_slow_tab()
  practice(tab, :conveyor)
  crawl_to_bolt(tab)
  for keys in ["_ASDF", "_SDF"] {
    hold(tab, keys, 400ms)
    expect advice_of(tab)
      == "You need more legs. Pinch with just Space and two fingers, and walk on the rest."
  }

  hold(tab, "_DF", 100ms)
  expect advice_of(tab) == "Keep pinching, and walk to the chute on A, S in turn."
  var beats = 0
  while not advice_of(tab).starts_with("Let go") {
    hold(tab, keys_at(beats, carry_for(:medium)), 300ms)
    beats += 1
    expect 300ms * beats <= 10s
  }
}

test "the small bolt may keep a spare finger, so long as two legs are left" {
  set_time_limit(120s)
  tab = open_slow_tab()
  practice(tab, :parts)
  crawl_to_bolt(tab)
  hold(tab, "_SDF", 400ms)
  expect advice_of(tab)
    == "You need more legs. Pinch with just Space and one finger, and walk on the rest."
  hold(tab, "_DF", 100ms)
  expect advice_of(tab) == "Keep pinching, and walk to the chute on A, S in turn."
}

test "the large bolt is hopped to its chute, once it has no finger to spare" {
  set_time_limit(120s)
  tab = open_slow_tab()
  practice(tab, :home)
  crawl_to_bolt(tab)
  hold(tab, "_ASDF", 400ms)
  expect advice_of(tab)
    == "You need more legs. Pinch with just Space and three fingers, and walk on the rest."
  hold(tab, "_SDF", 100ms)
  expect advice_of(tab) == "Keep pinching, and hop to the chute on A."
}
