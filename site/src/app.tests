// The example in README.md, played as it's written there.
import test_tabs { css }
import ./driver { advice_of, clock_of, hold, manifest, open_slow_tab }
import ./rules/player { keys_at }

with test_tabs

test "README.md's keys cross the Workbench and deliver the first bolt, a little fast or slow too" {
  set_time_limit(240s)
  tab = open_slow_tab()
  tab.set_frame_rate(20)
  beat_time = each(250ms, 300ms, 350ms)
  var beats = 0
  while tab.texts(css(".place")) != ["2 of 7 The Parts Bay"] {
    hold(tab, keys_at(beats, "AS DF"), beat_time)
    beats += 1
    expect clock_of(tab) < "0:08.0"
  }

  while advice_of(tab) != "Pinch it! Hold down Space and one finger." {
    hold(tab, keys_at(beats, "AS DF"), beat_time)
    beats += 1
    expect clock_of(tab) < "0:10.0"
  }

  hold(tab, "_F", 500ms)
  expect manifest(tab)[0] == "Small bolt in hand"
  beats = 0
  while advice_of(tab) != "Let go, and the chute will send it to the wrist." {
    hold(tab, keys_at(beats, "_FA _FS"), beat_time)
    beats += 1
    expect clock_of(tab) < "0:15.0"
  }

  hold(tab, "-", 500ms)
  expect advice_of(tab) == "The small bolt is delivered. Crawl on!"
}
