// The bare hand on the factory's floor.
import ./finger { Fingers }
import ./game { Game }
import ./hand { Hand, span }
import ./player { chord, chord_at }

test "the hand lies still at the start of each stretch" {
  stretch = each(Stretch.all)
  var hand = Hand(stretch.start())
  for _ in 0..480 { hand.advance(chord("-"), chord("-"), floor) }
  expect (hand.palm.position.x - stretch.start().x).abs() < 0.5
}

// An oiled slide once left the palm on the steel above it, with nothing for the fingers to grip.
test "even two fingers in turn can get over the top of a slide" {
  var game = Game()
  for now in 0..4800 { game.advance(chord_at(now, "D F", 60)) }
  expect game.stretch() != :bench
}

test "whatever is pressed, and wherever, the hand stays whole and above the floor" (
  moves: List<(Fingers, u8)>,
  across: u8,
) {
  stretch = each(Stretch.all)
  var hand = Hand(stretch.start())
  for now in 0..Int(across) * 4 {
    hand.advance(chord_at(now, "AS DF", 90), chord("-"), floor.around(hand.palm.position.x, span))
  }

  for (down, ticks) in moves[..min(moves.size, 12)] {
    for _ in 0..ticks {
      hand.advance(down, chord("-"), floor.around(hand.palm.position.x, span))
    }

    for point in [hand.palm.position] + hand.digits.map(digit => digit.tip) {
      expect point.y < (floor.level_at(point.x) else panic("it has left the factory"))
      expect (point - hand.palm.position).length() < span
    }
  }
}
