import ./factory { Stretch }
import ./finger { Fingers }
import ./game { holding }
import ./pinch { Kind }
import ./player { bolt_places, chord, next_keys, pinch_for }
import ./press { presses }
import ./session { Session }

// Plays a tick, and checks what it reports against what can be seen to have changed.
fn advance(edit session: Session, down: Fingers) -> Events {
  (age, phase) = (session.game().age, session.game().phase)
  (places, had_result) = (bolt_places(session.game()), session.has_result())
  events = session.advance(down)
  game = session.game()
  expect events == Events {
    picked_up_bolt: bolt_places(game).has(:held) and not places.has(:held),
    delivered_bolt: bolt_places(game).count(it => it == :delivered)
      > places.count(it => it == :delivered),
    landed_presses: presses.filter(press => game.age > age and press.lands(game.age)),
    joined_wrist: game.phase == :joined and phase != :joined,
    reached_line: session.has_result() and not had_result,
  }

  events
}

test "a trip or an attempt reports each bolt once, and its end once, and then no more of those" {
  (practiced, bolts) = each<(Stretch?, Int)>((none, 3), (Stretch.crates, 0), (Stretch.home, 1))
  var session = Session(), reported = List<Events>()
  if practiced is some(stretch) { session.practice(stretch) }
  for _ in 0..16_000 {
    reported.push(advance(edit session, next_keys(session.game(), Kind.all)))
  }

  expect reported.count(it => it.picked_up_bolt) == bolts
  expect reported.count(it => it.delivered_bolt) == bolts
  ends = (reported.count(it => it.joined_wrist), reported.count(it => it.reached_line))
  expect ends == if practiced is none { (1, 0) } else { (0, 1) }
}

test "a game that stands still just as a press lands reports that only once" {
  var game = holding(:small, Stretch.presses.start())
  while game.advance(chord(pinch_for(:small))).landed_presses.is_empty() {}
  game.wait_for_pinch()
  expect game.phase == :poised and game.advance(chord("-")) == Events {}
}
