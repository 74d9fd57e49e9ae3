// The wait for the pinch, which keeps a bolt in hand through a pause.
import ./factory { Stretch }
import ./finger { Fingers }
import ./game { holding, in_phase }
import ./pinch { Kind }
import ./player { bolt_places, chord, hold_keys, pinch_for, walking_keys }
import ./press { presses }

test "a wait for the pinch changes nothing, and the game then goes on as if there had been none" (
  kind: Kind,
  moves: [(Fingers, u8); 6],
  fumbles: [Fingers; 4],
) {
  pinch = chord(pinch_for(kind))
  var game = holding(kind, each(Stretch.conveyor.point(700.0), Stretch.crates.point(320.0)))
  for turn, (legs, ticks) in moves {
    down = walking_keys(legs, turn, pinch: pinch_for(kind))
    var paused = copy game
    paused.wait_for_pinch()
    for i, keys in fumbles {
      missing = pinch.list()[i % pinch.count()]
      paused.advance(Fingers.matching(it => it != missing and keys.has(it)))
      expect paused == in_phase(game, :poised)
    }

    paused.advance(down)
    game.advance(down)
    expect paused == game and bolt_places(game)[Int(kind)] == :held
    for _ in 0..100 - Int(ticks) / 4 { game.advance(down) }
  }
}

test "there's no wait without a bolt in hand, or during a mishap" {
  var game = holding(:small, presses[0].anvil)
  if each(true, false) {
    hold_keys(edit game, "-", 1)
  } else {
    while game.phase == :crawling { hold_keys(edit game, "_F", 1) }
    expect game.phase is :helpless(:flattened, _) and bolt_places(game)[0] == :held
  }

  before = copy game
  game.wait_for_pinch()
  expect game == before
}
