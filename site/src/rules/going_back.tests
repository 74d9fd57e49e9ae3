// Going back, outside the Stamping Line. The rest mats are in mat.tests.
import random
import ./finger { Fingers }
import ./game { Game, crawling }
import ./player { bolt_places, chord_at, hold_keys, play_until }

test "going back keeps a delivered bolt, and puts a carried one back" {
  var game = Game()
  play_until(edit game, it => it.x() > Stretch.conveyor.left() + 700.0)
  expect bolt_places(game) == [:delivered, :held, :loose]
  game.go_back_to(:conveyor)
  expect bolt_places(game) == [:delivered, :loose, :loose]
  expect game.crawler.bolts[1] == bolt_at_home(:medium) and game.x() == Stretch.conveyor.start().x
}

test "there's no going ahead" {
  var game = Game()
  hold_keys(edit game, "F", 10)
  game.go_back_to(:home)
  expect game.stretch() == :bench
}

test "a retry just inside a stretch gains no ground, and the hand then lies still" {
  stretch = each(Stretch.all[1..])
  across = each(0.0, 60.0, 120.0)
  var game = Game()
  play_until(edit game, it => it.x() >= stretch.left() + across)
  x = game.x()
  game.go_back_to(stretch)
  expect game.x() == x
  hold_keys(edit game, "-", 480)
  expect (game.x() - x).abs() < 0.5
}

test "a retry behind the first start gains no ground, and doesn't put the hand in the wall" (
  moves: List<(Fingers, u8)>,
) {
  var game = Game()
  for now in 0..each(200, 3000) { game.advance(chord_at(now, "_ -", 80)) }
  for (down, ticks) in moves[..min(moves.size, 6)] {
    for _ in 0..ticks { game.advance(down) }
  }

  before = copy game
  game.go_back_to(game.stretch())
  expect game.x() <= before.x()
  expect game.crawler.hand == before.crawler.hand
    or game.crawler.hand.palm.pad(:heel).x - pad_radius >= back_wall
  play_until(edit game, it => it.x() > 400.0)
}

test "a hand that's leaning on the back wall is left there" {
  var game = Game()
  while game.x() > back_wall + 68.0 { game.advance(chord_at(game.age, "_ -", 80)) }
  leaning = copy game.crawler.hand
  game.go_back_to(:bench)
  expect game.crawler.hand == leaning
}

// A hand that did overturn there would be left on its back.
test "no keys come near to turning the hand over against the back wall" (
  moves: [(Fingers, u8); 12],
) {
  var game = crawling(Hand(xy(back_wall + 80.0, 0.0)))
  for turn, (down, ticks) in moves {
    // The thumb pushes at least every other turn, which keeps the hand by the wall.
    for _ in 0..100 - Int(ticks) / 3 {
      game.advance(Fingers { ..down, thumb: down.thumb or turn % 2 == 0 })
      expect game.crawler.hand.palm.angle.abs() < 1.2
    }
  }
}

test "after any fumbling, going back for what's missing still gets the hand home" (seed: u8) {
  set_time_limit(120s)
  var rng = random.new(Int(seed)), game = Game()
  play_until(edit game, it => it.age > Int(seed) * 50)
  for _ in 0..40 {
    down = Fingers.matching(_ => rng.below(2) == 0)
    for _ in 0..rng.below(120) { game.advance(down) }
  }

  missing = game.crawler.bolts.first_where(bolt => bolt.place != :delivered)
  game.go_back_to(game.stretch())
  if missing is some(bolt) { game.go_back_to(factory.stretch_of(bolt.kind)) }
  play_until(edit game, it => it.phase == :joined)
}
