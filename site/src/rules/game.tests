// The wrist and the mishaps, after the helpers that set a game up for the other rules' tests.
import ./bolt { Bolt }
import ./hand { Hand }
import ./player { bolt_places, hold_keys, next_keys, pinch_for, play_until }
import ./vector { Vector, xy }

// A trip that's under way, with the hand and the bolts wherever a test wants them.
pub fn crawling(hand: Hand, bolts: [Bolt; 3] = Game().crawler.bolts) -> Game {
  Game { ..Game(), crawler: Crawler(hand, bolts), phase: :crawling }
}

// A game in which the hand has just picked this bolt up from a point on level floor.
pub fn holding(kind: Kind, at: Vector) -> Game {
  var bolts = Game().crawler.bolts
  bolts[Int(kind)] = Bolt.lying_at(kind, at)
  var game = crawling(Hand(at - xy(66.0, 0.0)), bolts: bolts)
  hold_keys(edit game, pinch_for(kind), 60)
  expect bolt_places(game)[Int(kind)] == :held
  game
}

pub fn in_phase(game: Game, phase: Phase) -> Game { Game { ..game, phase } }

test "the factory can be crossed, and then the wrist takes the hand" {
  var game = Game()
  play_until(edit game, it => it.phase is :joined | :helpless(_, _))
  expect game.phase == :joined and bolt_places(game) == [:delivered, :delivered, :delivered]
}

test "the trip can be finished on four keys at a time, by relaying the large bolt" {
  var game = Game()
  while game.phase is :waiting | :crawling and game.age < 40_000 {
    // A pinch draws the bolt from under the heel to the knuckles.
    large = game.crawler.bolts[2]
    if large.place == :loose and large.position.x < game.x() - 15.0 {
      hold_keys(edit game, pinch_for(:large), 120)
      hold_keys(edit game, "-", 60)
    } else {
      keys = next_keys(game, [:small, :medium])
      expect keys.count() <= 4
      game.advance(keys)
    }
  }

  expect game.phase == :joined
}

test "the wrist refuses a hand that has left any one bolt behind, until that's been fetched" {
  skipped = each(Kind.all)
  var game = Game()
  play_until(edit game, it => it.is_at_dock(), fetching: Kind.all.filter(kind => kind != skipped))
  hold_keys(edit game, "-", 600)
  expect game.is_at_dock() and game.phase == :crawling

  game.go_back_to(factory.stretch_of(skipped))
  play_until(edit game, it => it.phase == :joined)
}

test "a hand that rests under any press is flattened as it next falls, and goes to the mat before it" {
  (press, mat) = each((presses[0], 130.0), (presses[1], 680.0), (presses[2], 1180.0))
  var game = Game()
  play_until(edit game, it => it.x() > press.anvil.x - 50.0)
  arrived = game.age
  while game.phase == :crawling and not press.lands(game.age) { hold_keys(edit game, "-", 1) }
  expect game.phase is :helpless(:flattened, _) and game.age - arrived <= 900
  hold_keys(edit game, "ASDF", mishap_ticks)
  expect game.phase == :crawling and game.crawler.hand == Hand(Stretch.presses.point(mat))
  expect bolt_places(game) == [:delivered, :delivered, :loose]
}

test "a hand that lands on its back is set down again, and no further on" {
  (across, set_down_at) = each((200.0, 130.0), (40.0, 40.0))
  var hand = Hand(Stretch.parts.point(across) - xy(0.0, 80.0))
  hand.palm.angle = each(2.5, -2.5)
  var game = crawling(hand)
  hold_keys(edit game, "-", 1)
  expect game.phase is :helpless(:overturned, _)
  hold_keys(edit game, "-", mishap_ticks)
  expect game.phase == :crawling and game.crawler.hand == Hand(Stretch.parts.point(set_down_at))
}

test "a hand is overturned just when it tilts more than 1.8 radians, either way" {
  (tilt, is_overturned) = each((2.0, true), (1.81, true), (1.79, false), (1.5, false))
  var hand = Hand(Stretch.parts.point(200.0) - xy(0.0, 80.0))
  hand.palm.angle = each(tilt, -tilt)
  var game = crawling(hand)
  hold_keys(edit game, "-", 1)
  expect game.phase
    == if is_overturned { :helpless(:overturned, 1 + mishap_ticks) } else { :crawling }
}
