import ./factory { bolt_at_home }
import ./finger { Fingers }
import ./hand { Hand }
import ./vector { xy }
import ./player { carry_for, chord, chord_at, next_keys, pinch_for, play_until, walking_keys }

expect Advice.recover(:overturned).text() == "Over you go! Try this stretch again."
expect Advice.stop.text() == "You're at the far end of the chute. Stop, and then let go."

test "the advice leads through the whole trip" {
  var game = Game(), heard = List<Advice>()
  while game.phase is :waiting | :crawling {
    game.advance(next_keys(game, Kind.all))
    if heard.last() != advice_for(game) { heard.push(advice_for(game)) }
  }

  expect heard == [
    :cross(:bench),
    :approach(:small), :pinch(:small), :carry([:little, :ring, :middle]), :let_go,
    :delivered(:small),
    :cross(:crates),
    :approach(:medium), :pinch(:medium), :carry([:little, :ring]), :let_go, :delivered(:medium),
    :cross(:spill), :cross(:presses),
    :approach(:large), :pinch(:large), :carry([:little]), :let_go, :delivered(:large),
    :wave,
  ]
}

test "a bolt that's carried past the last chute can be fetched again" {
  var game = Game()
  play_until(edit game, it => it.crawler.bolts[2].place == :held)
  while not game.is_at_dock() { game.advance(chord_at(game.age, carry_for(:large), 80)) }

  expect game.phase == :crawling and advice_for(game) == :overshot(:large)
  expect advice_for(game).lost_bolt() == Kind.large
}

test "a bolt that's carried just past its chute is said to be, held or dropped, and can be fetched" {
  kind = each(Kind.all)
  i = Int(kind)
  var game = Game()
  play_until(edit game, it => it.crawler.bolts[i].place == :held)
  while game.crawler.bolts[i].position.x < chutes[i].x + 140.0 {
    game.advance(chord_at(game.age, carry_for(kind), 64))
  }

  for keys in [pinch_for(kind), "-"] {
    for _ in 0..240 { game.advance(chord(keys)) }
    expect advice_for(game).text() == "You've carried the {kind.name} bolt past its chute."
    expect advice_for(game).lost_bolt() == kind
  }

  game.go_back_to(stretch_of(kind))
  expect game.x() == stretch_of(kind).start().x and game.crawler.bolts[i] == bolt_at_home(kind)
}

test "a bolt that's carried on over the crates is past its chute until the next one takes it" {
  var game = Game(), heard = List<Advice>()
  play_until(edit game, it => it.crawler.bolts[0].place == :held)
  while game.crawler.bolts[0].position.x < chutes[1].x - 40.0 {
    game.advance(chord_at(game.age, "_FASD _F", 100))
    if chutes[0].x + 95.0 < game.crawler.bolts[0].position.x < chutes[1].x - 95.0 {
      if not heard.has(advice_for(game)) { heard.push(advice_for(game)) }
    }
  }

  expect heard == [:overshot(:small)]
  expect advice_for(game).text() == "Let go, and the chute will send it to the wrist."
  for _ in 0..240 { game.advance(chord("-")) }
  expect game.crawler.bolts[0].place == :delivered
}

test "the wrist asks first for the bolt that's furthest back" {
  var game = Game()
  play_until(edit game, it => it.is_at_dock(), fetching: [:medium])
  expect advice_for(game) == :refused(:small)
}

// A hand that has just picked up a bolt, which is first in its list, a little short of a chute.
fn carrying(kind: Kind, pinch: Str, chute: Vector, short_by: F64) -> Crawler {
  at = chute - xy(short_by, 0.0)
  spare = Bolt { ..bolt_at_home(:small), place: :delivered }
  var crawler = Crawler(Hand(at - xy(66.0, 0.0)), [Bolt.lying_at(kind, at), spare, spare])
  for _ in 0..60 { crawler.step(chord(pinch)) }
  expect crawler.bolts[0].place == :held
  crawler
}

fn Crawler.step(edit self, down: Fingers) { @advance(down, factory.floor, chutes) }
fn Crawler.bolt_x(self) -> F64 { @bolts[0].position.x }
fn Crawler.is_told_to_let_go(self) -> Bool { for_bolt_at_hand(self) == Advice.let_go }

// Whether the bolt is delivered within a second of changing to these keys.
fn Crawler.delivers(self, down: Fingers) -> Bool {
  var after = copy self
  for _ in 0..240 {
    after.step(down)
    if after.bolts[0].place == :delivered { return true }
  }

  false
}

test "in every grip of every bolt, the advice gives a way to walk that wastes no needed leg" {
  (kind, needed, grip) = each(
    (Kind.small, 1, "one finger"),
    (Kind.medium, 2, "two fingers"),
    (Kind.large, 3, "three fingers"),
  )

  on_bolt = each("", "A") + each("", "S") + each("", "D") + each("", "F")
  if on_bolt.size < needed { return }
  legs = ["A", "S", "D", "F"].filter(cap => not on_bolt.contains(cap))
  expected = if legs.size >= 2 {
    "Keep pinching, and walk to the chute on {legs.join(", ")} in turn."
  } else if on_bolt.size == needed {
    "Keep pinching, and hop to the chute on {legs[0]}."
  } else {
    "You need more legs. Pinch with just Space and {grip}, and walk on the rest."
  }

  crawler = carrying(kind, "_{on_bolt}", chutes[Int(kind)], 300.0)
  expect for_bolt_at_hand(crawler)?.text() == expected
}

test "a bolt is past its chute from that one's far end on, apart from over a later chute" {
  kind = each(Kind.all)
  (stretch, middle) =
    each((Stretch.parts, 1340.0), (Stretch.conveyor, 1390.0), (Stretch.home, 860.0))
  across = each(-96.0, -94.0, 94.0, 96.0)

  // It's pinched in the air, since a chute would take it from the floor.
  var crawler = carrying(kind, "_SDF", stretch.point(middle + across) - xy(0.0, 60.0), 0.0)
  home = stretch_of(kind)
  is_past = if stretch == home {
    across > 95.0
  } else {
    Int(stretch) > Int(home) and across.abs() > 95.0
  }

  for keys in ["_SDF", "-"] {
    crawler.step(chord(keys))
    expect (for_bolt_at_hand(crawler) == Advice.overshot(kind)) == is_past
  }
}

test "a dropped bolt that's past its chute is reported, unless the one in hand has more need" {
  (across, expected) = each(
    (-300.0, Advice.overshot(:small)),
    (80.0, Advice.let_go),
    (150.0, Advice.overshot(:medium)),
  )

  // Both begin in the air, since a chute would take them from the floor.
  at = chutes[1] + xy(across, -60.0)
  bolts = [
    Bolt.lying_at(:medium, at),
    Bolt.lying_at(:small, at + xy(25.0, 0.0)),
    bolt_at_home(:large),
  ]
  var crawler = Crawler(Hand(at - xy(66.0, 0.0)), bolts)
  for _ in 0..60 { crawler.step(chord("_DF")) }
  expect crawler.bolts[0].place == :held and crawler.bolts[1].is_in_reach(crawler.hand.palm)
  expect for_bolt_at_hand(crawler) == expected
}

test "letting go delivers the bolt, at every tick when the advice says that it will" {
  (kind, gait) = each(
    (Kind.small, carry_for(:small)),
    (Kind.small, "_FASD _F"),
    (Kind.small, "_FA _FS _FD"),
    (Kind.medium, carry_for(:medium)),
    (Kind.medium, "_DFAS _DF"),
    (Kind.large, carry_for(:large)),
  )

  ticks_each = each(40, 64, 90)
  chute = chutes[Int(kind)]
  var crawler = carrying(kind, pinch_for(kind), chute, each(110.0, 130.0))
  var now = 0, ticks_shown = 0
  while crawler.bolt_x() < chute.x + 110.0 {
    crawler.step(chord_at(now, gait, ticks_each))
    now += 1
    if not crawler.is_told_to_let_go() { continue }
    ticks_shown += 1
    for keys in ["-", "_", "ASDF"] { expect crawler.delivers(chord(keys)) }
  }

  // Even the fastest of these has half a second to read the words.
  expect ticks_shown >= 120
}

test "the advice to let go is true however the bolt is carried, and whatever the legs do next" (
  moves: [(Fingers, u8); 12],
  next: Fingers,
) {
  kind = each(Kind.all)
  var crawler = carrying(kind, pinch_for(kind), chutes[Int(kind)], 110.0)
  for turn, (legs, ticks) in moves {
    down = walking_keys(legs, turn, pinch: pinch_for(kind))
    for now in 0..ticks / 2 + 20 {
      crawler.step(down)
      if now % 8 == 0 and crawler.is_told_to_let_go() {
        expect crawler.delivers(Fingers { ..next, thumb: false })
      }
    }
  }
}

test "a hand that stops with the bolt near either end of a chute is told to let go" {
  stop_at = chutes[0].x + each(-80.0, 60.0)
  var crawler = carrying(:small, "_F", chutes[0], 110.0), now = 0
  while crawler.bolt_x() < stop_at {
    crawler.step(chord_at(now, "_FA _F _F", 30))
    now += 1
  }

  for _ in 0..240 { crawler.step(chord("_F")) }
  expect crawler.is_told_to_let_go()
}

test "a hand that stops anywhere over a chute's far half is told to let go, and that delivers" {
  kind = each(Kind.all)
  (pinch, chute) = (pinch_for(kind), chutes[Int(kind)])
  var crawler = carrying(kind, pinch, chute, 110.0), heard = List<Advice?>()
  while crawler.bolt_x() < chute.x + chute_reach {
    if crawler.bolt_x() > chute.x {
      if not heard.has(for_bolt_at_hand(crawler)) { heard.push(for_bolt_at_hand(crawler)) }
      expect crawler.delivers(chord("-"))
    }

    // A tap of the little finger inches the hand along, and it comes to rest.
    for now in 0..120 {
      crawler.step(chord(if now < 16 { "{pinch}A" } else { pinch }))
    }
  }

  expect heard == [some(Advice.let_go), some(Advice.stop)]
  expect for_bolt_at_hand(crawler) == Advice.overshot(kind)
}

// The advice once stayed up for 37 ticks after the bolt would have landed past the chute.
test "in a real trip, the words to let go are gone before it's too late" {
  var game = Game(), ticks_shown = 0
  play_until(edit game, it => it.crawler.bolts[0].place == :held)
  while game.stretch() == :parts {
    game.advance(chord_at(game.age, carry_for(:small), 64))
    if advice_for(game) != :let_go { continue }
    ticks_shown += 1
    expect game.crawler.delivers(chord("-"))
  }

  expect ticks_shown >= 120
}
