import random
import ./finger { Finger }
import ./gait { Gait }
import ./hand { span }
import ./mat { mat_reach }
import ./player { chord, pinch_for, play_until, walking_keys }

// A trip that's under way, with the hand and the bolts wherever a test wants them.
fn crawling(hand: Hand, bolts: [Bolt; 3] = Game().crawler.bolts) -> Game {
  Game { ..Game(), crawler: Crawler(hand, bolts), phase: :crawling }
}

fn Game.hold(edit self, keys: Str, ticks: Int) {
  for _ in 0..ticks { @advance(chord(keys)) }
}

fn Game.places(self) -> List<bolt.Place> { @crawler.bolts.map(bolt => bolt.place) }

test "the factory can be crossed, and then the wrist takes the hand" {
  var game = Game()
  play_until(edit game, it => it.phase is :joined | :helpless(_, _))
  expect game.phase == :joined and game.places() == [:delivered, :delivered, :delivered]
}

test "the trip can be finished on four keys at a time, by relaying the large bolt" {
  var game = Game()
  while game.phase is :waiting | :crawling and game.age < 40_000 {
    // A pinch draws the bolt from under the heel to the knuckles.
    large = game.crawler.bolts[2]
    if large.place == :loose and large.position.x < game.x() - 15.0 {
      game.hold(pinch_for(:large), 120)
      game.hold("-", 60)
    } else {
      keys = player.next_keys(game, [:small, :medium])
      expect keys.count() <= 4
      game.advance(keys)
    }
  }

  expect game.phase == :joined
}

test "the wrist refuses a hand that has left any one bolt behind, until that's been fetched" {
  skipped = each(Kind.all)
  var game = Game()
  play_until(edit game, it => it.is_at_dock(), fetching: Kind.all.filter(kind => kind != skipped))
  game.hold("-", 600)
  expect game.is_at_dock() and game.phase == :crawling

  game.go_back_to(factory.stretch_of(skipped))
  play_until(edit game, it => it.phase == :joined)
}

test "going back keeps a delivered bolt, and puts a carried one back" {
  var game = Game()
  play_until(edit game, it => it.x() > Stretch.conveyor.left() + 700.0)
  expect game.places() == [:delivered, :held, :loose]
  game.go_back_to(:conveyor)
  expect game.places() == [:delivered, :loose, :loose]
  expect game.crawler.bolts[1] == bolt_at_home(:medium) and game.x() == Stretch.conveyor.start().x
}

test "there's no going ahead" {
  var game = Game()
  game.hold("F", 10)
  game.go_back_to(:home)
  expect game.stretch() == :bench
}

test "a retry just inside a stretch gains no ground, and the hand then lies still" {
  stretch = each(Stretch.all[1..])
  across = each(0.0, 60.0, 120.0)
  var game = Game()
  play_until(edit game, it => it.x() >= stretch.left() + across)
  x = game.x()
  game.go_back_to(stretch)
  expect game.x() == x
  game.hold("-", 480)
  expect (game.x() - x).abs() < 0.5
}

test "a retry behind the first start gains no ground, and doesn't put the hand in the wall" (
  moves: List<(Fingers, u8)>,
) {
  var game = Game()
  for now in 0..each(200, 3000) { game.advance(player.chord_at(now, "_ -", 80)) }
  for (down, ticks) in moves[..min(moves.size, 6)] {
    for _ in 0..ticks { game.advance(down) }
  }

  before = copy game
  game.go_back_to(game.stretch())
  expect game.x() <= before.x()
  expect game.crawler.hand == before.crawler.hand
    or game.crawler.hand.palm.pad(:heel).x - pad_radius >= factory.back_wall
  play_until(edit game, it => it.x() > 400.0)
}

test "a hand that's leaning on the back wall is left there" {
  var game = Game()
  while game.x() > factory.back_wall + 68.0 { game.advance(player.chord_at(game.age, "_ -", 80)) }
  leaning = copy game.crawler.hand
  game.go_back_to(:bench)
  expect game.crawler.hand == leaning
}

// A hand that did overturn there would be left on its back.
test "no keys come near to turning the hand over against the back wall" (
  moves: [(Fingers, u8); 12],
) {
  var game = crawling(Hand(xy(factory.back_wall + 80.0, 0.0)))
  for turn, (down, ticks) in moves {
    // The thumb pushes at least every other turn, which keeps the hand by the wall.
    for _ in 0..100 - Int(ticks) / 3 {
      game.advance(Fingers { ..down, thumb: down.thumb or turn % 2 == 0 })
      expect game.crawler.hand.palm.angle.abs() < 1.2
    }
  }
}

test "the hand lies still at the start of each stretch" {
  stretch = each(Stretch.all)
  var hand = Hand(stretch.start())
  for _ in 0..480 { hand.advance(chord("-"), chord("-"), factory.floor) }
  expect (hand.palm.position.x - stretch.start().x).abs() < 0.5
}

// An oiled slide once left the palm on the steel above it, with nothing for the fingers to grip.
test "even two fingers in turn can get over the top of a slide" {
  var game = Game()
  for now in 0..4800 { game.advance(player.chord_at(now, "D F", 60)) }
  expect game.stretch() != :bench
}

test "a hand that rests under any press is flattened as it next falls, and goes to the mat before it" {
  (press, mat) = each((presses[0], 130.0), (presses[1], 680.0), (presses[2], 1180.0))
  var game = Game()
  play_until(edit game, it => it.x() > press.anvil.x - 50.0)
  arrived = game.age
  while game.phase == :crawling and not press.lands(game.age) { game.hold("-", 1) }
  expect game.phase is :helpless(:flattened, _) and game.age - arrived <= 900
  game.hold("ASDF", mishap_ticks)
  expect game.phase == :crawling and game.crawler.hand == Hand(Stretch.presses.point(mat))
  expect game.places() == [:delivered, :delivered, :loose]
}

// A trip on which the hand lies this far into the Stamping Line.
fn among_the_presses(across: Int) -> Game { crawling(Hand(Stretch.presses.point(F64(across)))) }

test "a retry or a mishap goes to the nearest mat, or the earlier of two, if that isn't ahead" {
  is_retry = each(true, false)
  for across in 0..1800 by 5 {
    nearest = [130, 680, 1180].min_by(it => ((it - across).abs(), it)) else panic("there's no mat")
    var game = among_the_presses(across)
    x = game.x()
    if is_retry {
      game.go_back_to(game.stretch())
    } else {
      game.phase = :helpless(:overturned, mishap_ticks)
      game.hold("-", mishap_ticks)
    }

    expect game.phase == :crawling and game.x() <= x
    if nearest <= across { expect game.crawler == among_the_presses(nearest).crawler }
  }
}

test "if the nearest mat is ahead, a palm that's over it stays, and any other goes to the one behind" {
  (across, set_down_at) = each(
    (60, 60),
    (100, 100),
    (406, 130),
    (629, 130),
    (630, 630),
    (679, 679),
    (931, 680),
    (1129, 680),
    (1130, 1130),
    (1179, 1179),
  )

  var game = among_the_presses(across)
  game.go_back_to(:presses)
  expect game.crawler == among_the_presses(set_down_at).crawler
}

test "a hand that's set down on a mat rests there clear of every press, whenever that falls" {
  set_time_limit(120s)
  var game = among_the_presses(each(80, 480, 630, 980, 1130, 1480))
  game.go_back_to(:presses)
  x = game.x()

  // In every tick, the hand is also tried against each press at the moment of its landing.
  landings = List.filled_by(900, age => age).filter(age => presses.any(press => press.lands(age)))
  expect landings.size == 3
  for _ in 0..60 * 240 {
    expect not landings.any(age => presses.any(press => press.flattens(game.crawler.hand, age)))
    game.hold("-", 1)
    expect game.phase == :crawling and (game.x() - x).abs() < 0.5
  }

  // Another retry leaves it on the same mat.
  game.go_back_to(:presses)
  expect (game.x() - x).abs() < 0.5
}

test "a hand that lies open at either end of a mat is clear of every press" {
  hand = Hand(each(mats) + xy(each(-mat_reach, mat_reach), 0.0))
  for age in 0..900 { expect not presses.any(press => press.flattens(hand, age)) }
}

test "going back to a mat keeps the clock and the chart, and puts a carried bolt back" {
  var game = holding(:small, Stretch.presses.point(1300.0))
  before = copy game
  game.go_back_to(:presses)
  expect game.crawler.hand == Hand(Stretch.presses.point(1180.0))
  expect game.crawler.bolts == Game().crawler.bolts
  expect game.age == before.age and game.tracks == before.tracks
}

test "a hand that lands on its back is set down again, and no further on" {
  (across, set_down_at) = each((200.0, 130.0), (40.0, 40.0))
  var hand = Hand(Stretch.parts.point(across) - xy(0.0, 80.0))
  hand.palm.angle = each(2.5, -2.5)
  var game = crawling(hand)
  game.hold("-", 1)
  expect game.phase is :helpless(:overturned, _)
  game.hold("-", mishap_ticks)
  expect game.phase == :crawling and game.crawler.hand == Hand(Stretch.parts.point(set_down_at))
}

test "a hand is overturned just when it tilts more than 1.8 radians, either way" {
  (tilt, is_overturned) = each((2.0, true), (1.81, true), (1.79, false), (1.5, false))
  var hand = Hand(Stretch.parts.point(200.0) - xy(0.0, 80.0))
  hand.palm.angle = each(tilt, -tilt)
  var game = crawling(hand)
  game.hold("-", 1)
  expect game.phase
    == if is_overturned { :helpless(:overturned, 1 + mishap_ticks) } else { :crawling }
}

test "whatever is pressed, and wherever, the hand stays whole and above the floor" (
  moves: List<(Fingers, u8)>,
  across: u8,
) {
  stretch = each(Stretch.all)
  var hand = Hand(stretch.start())
  for now in 0..Int(across) * 4 {
    hand.advance(
      player.chord_at(now, "AS DF", 90),
      chord("-"),
      factory.floor.around(hand.palm.position.x, span),
    )
  }

  for (down, ticks) in moves[..min(moves.size, 12)] {
    for _ in 0..ticks {
      hand.advance(down, chord("-"), factory.floor.around(hand.palm.position.x, span))
    }

    for point in [hand.palm.position] + hand.digits.map(digit => digit.tip) {
      expect point.y < (factory.floor.level_at(point.x) else panic("it has left the factory"))
      expect (point - hand.palm.position).length() < span
    }
  }
}

// A game in which the hand has just picked this bolt up from a point on level floor.
fn holding(kind: Kind, at: Vector) -> Game {
  var bolts = Game().crawler.bolts
  bolts[Int(kind)] = Bolt.lying_at(kind, at)
  var game = crawling(Hand(at - xy(66.0, 0.0)), bolts: bolts)
  game.hold(pinch_for(kind), 60)
  expect game.places()[Int(kind)] == :held
  game
}

test "a wait for the pinch changes nothing, and the game then goes on as if there had been none" (
  kind: Kind,
  moves: [(Fingers, u8); 6],
  fumbles: [Fingers; 4],
) {
  pinch = chord(pinch_for(kind))
  var game = holding(kind, each(Stretch.conveyor.point(700.0), Stretch.crates.point(320.0)))
  for turn, (legs, ticks) in moves {
    down = walking_keys(legs, turn, pinch: pinch_for(kind))
    var paused = copy game
    paused.wait_for_pinch()
    for i, keys in fumbles {
      missing = pinch.list()[i % pinch.count()]
      paused.advance(Fingers.matching(it => it != missing and keys.has(it)))
      expect paused == Game { ..game, phase: :poised }
    }

    paused.advance(down)
    game.advance(down)
    expect paused == game and game.places()[Int(kind)] == :held
    for _ in 0..100 - Int(ticks) / 4 { game.advance(down) }
  }
}

test "there's no wait without a bolt in hand, or during a mishap" {
  var game = holding(:small, presses[0].anvil)
  if each(true, false) {
    game.hold("-", 1)
  } else {
    while game.phase == :crawling { game.hold("_F", 1) }
    expect game.phase is :helpless(:flattened, _) and game.places()[0] == :held
  }

  before = copy game
  game.wait_for_pinch()
  expect game == before
}

const by_the_far_wall = Stretch.home.point(2250.0)

test "a bolt that's let go against the far wall falls at its foot, and the fingers stay near" {
  var game = holding(:small, by_the_far_wall)
  for now in 0..320 { game.advance(player.chord_at(now, "_FASD _F", 100)) }
  for _ in 0..240 {
    game.hold("-", 1)
    hand = game.crawler.hand
    expect hand.digits.all(digit => (digit.tip - hand.palm.position).length() < span)
  }

  expect game.crawler.bolts[0].position.y.is_near(by_the_far_wall.y - Kind.small.radius, 0.5)
}

test "wherever a bolt is carried and let go, neither it nor a fingertip leaps from the hand" (
  kind: Kind,
  moves: [(Fingers, u8); 8],
  next: Fingers,
) {
  // These are just short of each ledge, the slots, the top of a slide and the far wall.
  at = each(
    Stretch.crates.point(320.0),
    Stretch.crates.point(620.0),
    Stretch.crates.point(920.0),
    Stretch.spill.point(300.0),
    Stretch.crates.point(1200.0),
    by_the_far_wall,
  )

  var game = holding(kind, at)
  for turn, (legs, ticks) in moves {
    down = walking_keys(legs, turn, pinch: pinch_for(kind))
    for now in 0..100 - Int(ticks) / 4 {
      game.advance(down)
      if now % 8 != 0 { continue }
      var after = copy game.crawler
      for _ in 0..3 {
        after.advance(Fingers { ..next, thumb: false }, factory.floor, factory.chutes)
        points = after.hand.digits.map(digit => digit.tip) + [after.bolts[Int(kind)].position]
        expect points.all(point => (point - after.hand.palm.position).length() < span)
      }
    }
  }
}

test "each stretch keeps the rhythm that was played in it, and their times add up" {
  var game = Game()
  game.hold("-", 500)
  expect game.ticks() == 0
  play_until(edit game, it => it.phase == :joined)
  ticks = game.age - 501
  game.hold("ASDF", 100)
  expect game.ticks() == ticks
  expect Stretch.all.map(stretch => Gait.of(game.track(stretch).notes).name())
    == ["Trot", "Trot", "Trot", "Walk", "Trot", "Trot", "Hop"]
}

test "two keys that are held into the next stretch count where they began, and both draw them" {
  var game = Game()
  play_until(edit game, it => it.stretch() == :parts)
  (bench, parts) = (game.track(:bench), game.track(:parts))
  held_over = parts.notes.map(note => note.finger)
  expect held_over.size == 2
  expect bench.notes_since(bench.ticks - 1).map(note => note.finger) == held_over
  expect game.pulls_in(:bench) == bench.notes.size and game.pulls_in(:parts) == 0
}

test "the steady player's whole trip has 348 pulls" {
  var game = Game()
  play_until(edit game, it => it.phase == :joined)
  expect Stretch.all.sum(stretch => game.pulls_in(stretch)) == 348
}

type Break = no_break | pause | retry | lift_back

test "each pull counts once, where it began, however the hand goes to and fro over a boundary" (
  moves: [(Fingers, u8, Break); 10],
) {
  // The hand begins just short of a boundary, and may have a bolt to pinch there.
  at = Stretch.crates.point(each(-2.0, -60.0))
  var bolts = Game().crawler.bolts
  if each(false, true) { bolts[0] = Bolt.lying_at(:small, at + xy(66.0, 0.0)) }
  var game = crawling(Hand(at), bolts: bolts)

  // Where the hand was in each tick of the clock, and which fingers were pulling.
  var history = List<(Stretch, List<Finger>)>()
  for turn, (keys, ticks, interruption) in moves {
    down = Fingers { ..walking_keys(keys, turn + 1), thumb: keys.thumb }
    for now in 0..100 - Int(ticks) / 3 {
      if now == 10 {
        match interruption {
          :no_break => {}
          :pause => game.wait_for_pinch()
          :retry => game.go_back_to(game.stretch())
          :lift_back => game.go_back_to(:parts)
        }
      }

      is_helpless = game.phase is :helpless(_, _)
      game.advance(down)
      if game.phase == :poised { continue }
      legs = down.list().filter(it => it != :thumb and not game.crawler.grasping.has(it))
      history.push((game.stretch(), if is_helpless { [] } else { legs }))
    }
  }

  var began_in = List<Stretch>()
  for now, (stretch, legs) in history {
    for leg in legs {
      if now == 0 or not history[now - 1].1.has(leg) { began_in.push(stretch) }
    }
  }

  for stretch in Stretch.all {
    expect game.pulls_in(stretch) == began_in.count(it => it == stretch)
  }
}

test "after any fumbling, going back for what's missing still gets the hand home" (seed: u8) {
  set_time_limit(120s)
  var rng = random.new(Int(seed)), game = Game()
  play_until(edit game, it => it.age > Int(seed) * 50)
  for _ in 0..40 {
    down = Fingers.matching(_ => rng.below(2) == 0)
    for _ in 0..rng.below(120) { game.advance(down) }
  }

  missing = game.crawler.bolts.first_where(bolt => bolt.place != :delivered)
  game.go_back_to(game.stretch())
  if missing is some(bolt) { game.go_back_to(factory.stretch_of(bolt.kind)) }
  play_until(edit game, it => it.phase == :joined)
}
