// Page tests of the ghost.
import test_tabs { BrowserTab, css, role, wait }
import ./driver {
  advice_of, advised_keys, clock_of, drawn_x, drum_to_line, hand_x, has_result, hold, let_go_of,
  manifest, open_slow_tab, practice, result_of, save_best,
}

with test_tabs

fn ghost_x(tab: BrowserTab) -> F64 { drawn_x(tab, ".ghostly .cuff-mount") }

// Where the palm, each finger and any bolt are drawn, of the "player" or the "ghostly" hand.
fn pose_of(tab: BrowserTab, whose: Str) -> List<Text?> {
  [tab.attribute(css(".{whose} .cuff-mount"), "transform")]
    + ["little", "ring", "middle", "index", "thumb"].map(
      finger => tab.attribute(css(".{whose} .finger.{finger} .bone"), "points")
    )
    + List.filled_by(
      tab.count(css(".{whose} .bolt")),
      _ => tab.attribute(css(".{whose} .bolt"), "transform"),
    )
}

fn is_with_ghost(tab: BrowserTab) -> Bool { pose_of(tab, "player") == pose_of(tab, "ghostly") }

test "a trot leaves a ripple's ghost behind, and its own ghost reaches the line at its time" {
  set_time_limit(480s)
  tab = open_slow_tab()
  practice(tab, :bench)
  wait(1s)
  drum_to_line(tab, "A S D F")
  expect tab.count(css(".ghostly")) == 0

  tab.click("Try again")
  expect is_with_ghost(tab) and tab.count(css(".ghostly ~ .player")) == 1
  drum_to_line(tab, "AS DF")
  (best, at_line, left_at) = (clock_of(tab), pose_of(tab, "player"), ghost_x(tab))
  wait(2s)
  expect left_at < hand_x(tab) - 150.0 and ghost_x(tab) == left_at

  tab.press("backspace")
  for frame in 0..75 {
    hold(tab, ["A", "S", "D", "F"][frame / 3 % 4], 100ms)
    if clock_of(tab) != best {
      expect (pose_of(tab, "ghostly") == at_line) == (clock_of(tab) > best)
    }
  }

  hold(tab, "-", 0ms)
  tab.reload()
  tab.set_frame_rate(10)
  expect tab.count(css(".ghostly")) == 0
  practice(tab, :bench)
  wait(1s)
  hold(tab, "A", 200ms)
  expect tab.texts(css(".ghostly .finger.down")) == ["A", "S"]
  wait(300ms)
  expect tab.texts(css(".ghostly .finger.down")) == ["D", "F"]
  tab.press("p")
  tab.click("Leave practice")
  expect tab.count(css(".ghostly")) == 0
}

fn pause_and_carry_on(tab: BrowserTab, keys: Str) {
  tab.press("p")
  let_go_of(tab, keys)
  tab.click("Carry on")
  wait(5s)
}

test "the same keys keep the hand on its ghost, which waits for the pinch as the hand does" {
  set_time_limit(480s)
  tab = open_slow_tab()
  practice(tab, :conveyor)
  wait(1s)
  var played = List<Text>()
  while not has_result(tab) {
    keys = advised_keys(advice_of(tab), played.size / 3)
    hold(tab, keys, 100ms)
    played.push(keys)
    if played.size == 40 {
      pause_and_carry_on(tab, keys)
      expect advice_of(tab) == "Hold Space, D and F to carry on."
    }
  }

  best = clock_of(tab)
  expect result_of(tab)[1] == "That's your best yet."
  for pause_after in [-1, 30] {
    hold(tab, "-", 0ms)
    tab.click("Try again")
    wait(1s)
    for frame, keys in played {
      hold(tab, keys, 100ms)
      if frame == pause_after {
        pause_and_carry_on(tab, keys)
        expect advice_of(tab) == "Hold Space, D and F to carry on."
      }

      expect is_with_ghost(tab)
    }

    expect result_of(tab) == ["The Conveyor in {best}", "Your best is {best}."]
  }
}

test "the ghost delivers its own bolt, and an arrow points to it once it's out of view" {
  set_time_limit(480s)
  tab = open_slow_tab()
  (width, height) = each((1280, 720), (360, 700))
  tab.resize(width, height)
  _ = save_best(tab, :parts)
  practice(tab, :parts)
  found_at = drawn_x(tab, ".player .bolt")
  wait(1s)
  hold(tab, "A", 100ms)
  hold(tab, "-", 0ms)

  var has_carried = false
  for _ in 0..36 {
    wait(300ms)
    has_carried = has_carried or tab.count(css(".ghostly .bolt.held")) == 1

    // The cuff is the last of the hand to leave, but for its wires.
    past_edge = tab.bounding_box(css(".ghostly .cuff")).x - F64(width)
    if past_edge.abs() > 8.0 {
      expect tab.is_visible(role(:img, "The ghost is ahead")) == (past_edge > 0.0)
    }
  }

  expect has_carried and tab.count(css(".ghostly .bolt")) == 0
  expect drawn_x(tab, ".player .bolt") == found_at and manifest(tab) == ["Small bolt missing"]
  expect tab.count(css(".rising, .socket.filled")) == 0

  arrow = tab.bounding_box(css(".arrow"))
  expect F64(width - 20) < arrow.x + arrow.width <= F64(width)
  expect (tab.attribute(css(".arrow"), "style") else "").contains("rotate: 0deg")
  tab.press("backspace")
  wait(1s)
  expect tab.count(css(".arrow")) == 0
}
