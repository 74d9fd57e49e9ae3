// Page tests of setting, showing and keeping the best trip, and the best attempt at each stretch.
import test_tabs { BrowserTab, css, wait }
import ./driver {
  clock_of, drum_to_line, finish_trip, follow_advice, has_result, hold, open_muted_tab,
  open_slow_tab, practice, result_of, save_best, steady_track,
}
import ./rules/factory { Stretch }
import ./views/words { clock }

with test_tabs

const no_time: Text = "No time yet"

// What the list says of each stretch's time. It's left open.
fn listed_times(tab: BrowserTab) -> List<Text> {
  tab.click(if has_result(tab) { "Stretches" } else { "Practice" })
  tab.texts(css("dialog .figures"))
}

test "a best time is shown only if one that can be read was saved" {
  tab = open_muted_tab()
  expect tab.count(css(".best")) == 0
  tab.store(:local, "record", `{"best_ticks":21720}`)
  expect tab.texts(css(".best")) == ["Your best trip took 1:30.5."]
  tab.store(:local, "record", each(`{"best_ticks":-4}`, "nonsense"))
  tab.reload()
  expect tab.count(css(".best")) == 0
}

test "a first trip is the best yet, until another tab saves a quicker one, and a reload keeps it" {
  set_time_limit(240s)
  tab = open_slow_tab()
  finish_trip(tab)
  time = clock_of(tab)
  wait(4s)
  expect tab.is_visible("That's your best yet. Here's your rhythm for each stretch.")
  saved = tab.stored(:local, "record") else panic("no time was saved")
  tab.store(:local, "record", `{"best_ticks":2400}`)
  expect tab.is_visible("Your best is 0:10.0. Here's your rhythm for each stretch.")
  tab.store(:local, "record", saved)

  tab.click("Fall off again")
  tab.reload()
  expect tab.is_visible("Your best trip took {time}.")
}

test "a slower trip leaves the best trip as it was" {
  set_time_limit(240s)
  tab = open_slow_tab()
  tab.store(:local, "record", `{"best_ticks":2400}`)
  finish_trip(tab)
  wait(4s)
  expect tab.is_visible("Your best is 0:10.0. Here's your rhythm for each stretch.")
  tab.reload()
  expect tab.is_visible("Your best trip took 0:10.0.")
}

test "a timed attempt is saved under its own stretch, and leaves the best trip as it was" {
  set_time_limit(480s)
  tab = open_slow_tab()
  tab.store(:local, "record", `{"best_ticks":19200}`)
  var times = List.filled(7, no_time)
  for i, stretch in Stretch.all {
    practice(tab, stretch)

    // The presses wait for a key, and the player would wait for the first press.
    hold(tab, "A", 100ms)
    follow_advice(tab, () => has_result(tab))
    hold(tab, "-", 4s)
    times[i] = clock_of(tab)
    expect result_of(tab)[0] == "{stretch.title} in {times[i]}"
    expect tab.stored(:local, "best/{stretch.name}") is not none
    tab.click("Leave practice")
    expect tab.is_visible("Your best trip took 1:20.0.")
    tab.reload()
    tab.set_frame_rate(10)
    expect tab.is_visible("Your best trip took 1:20.0.") and listed_times(tab) == times
    tab.click("Close")
  }
}

test "a quicker attempt is the new best, a slower or equal one isn't, and a reload keeps it" {
  set_time_limit(480s)
  tab = open_slow_tab()
  practice(tab, :bench)
  hold(tab, "-", 1s)
  drum_to_line(tab, "A S D F")
  expect result_of(tab)[1] == "That's your best yet."

  tab.click("Try again")
  drum_to_line(tab, "AS DF")
  best = clock_of(tab)
  bars = tab.count(css(".result rect"))
  expect "0:06.3" <= best <= "0:06.9" and result_of(tab)[1] == "That's your best yet."
  for pattern in ["A S D F", "AS DF"] {
    tab.press("backspace")
    drum_to_line(tab, pattern)
    expect result_of(tab)[1] == "Your best is {best}."
  }

  expect clock_of(tab) == best
  tab.reload()
  expect listed_times(tab) == [best] + List.filled(6, no_time)
  expect tab.texts(css("dialog .gait")) == ["Trot AS › DF"]
  expect tab.count(css("#best-bench .roll rect")) == bars
}

test "a stretch with a bolt has no time until that's delivered" {
  set_time_limit(240s)
  tab = open_slow_tab()
  practice(tab, :parts)
  drum_to_line(tab, "AS DF")
  expect listed_times(tab) == List.filled(7, no_time)
  tab.click("The Parts Bay")
  follow_advice(tab, () => has_result(tab))
  expect result_of(tab)[1] == "That's your best yet."
  expect listed_times(tab) == [no_time, clock_of(tab)] + List.filled(5, no_time)
  expect tab.texts(css("#best-parts .caption p")) == ["Walk A › S with the bolt"]
}

test "each stretch shows its own best, and a garbled one costs no other best" {
  set_time_limit(240s)
  tab = open_slow_tab()
  tab.store(:local, "record", `{"best_ticks":19200}`)
  times = Stretch.all.map(stretch => clock(save_best(tab, stretch)))
  expect listed_times(tab) == times
  saved = tab.stored(:local, "best/home") else panic("it wasn't saved")
  for garbled in [
    "nonsense",
    "",
    saved[..saved.size / 2],
    saved.replace(`"ticks":`, `"ticks":99999`),
  ] {
    tab.store(:local, "best/home", garbled)
    tab.reload()
    expect tab.is_visible("Your best trip took 1:20.0.")
    expect listed_times(tab) == times[..6] + [no_time]
  }
}

test "an attempt replaces a garbled best, but not a quicker one that another tab has just set" {
  set_time_limit(240s)
  tab = open_slow_tab()
  practice(tab, :bench)
  quicker = steady_track(:bench)
  is_garbled = each(true, false)
  text = if is_garbled { "nonsense" } else { text_of(:bench, BestAttempt { track: quicker }) }
  tab.store(:local, "best/bench", text, is_heard: false)
  drum_to_line(tab, "A S D F")
  best = if is_garbled { clock_of(tab) } else { clock(quicker.ticks) }
  expect result_of(tab)[1]
    == if is_garbled { "That's your best yet." } else { "Your best is {best}." }
  tab.reload()
  expect listed_times(tab)[0] == best
}

test "a best that the browser has no room for still has its result, and costs no other best" {
  set_time_limit(240s)
  tab = open_slow_tab()
  kept = clock(save_best(tab, :parts))
  tab.set_storage_full(true)
  practice(tab, :bench)
  drum_to_line(tab, "AS DF")
  expect result_of(tab)[1] == "That's your best yet."
  expect tab.is_visible("Your changes couldn't be saved on this device.")
  expect listed_times(tab)[..2] == [clock_of(tab), kept]
  tab.reload()
  expect listed_times(tab)[..2] == [no_time, kept]
}
