// Letting go of a bolt that has been carried into a wall or a ledge.
import ./factory { Stretch }
import ./finger { Fingers }
import ./game { holding }
import ./hand { span }
import ./player { chord_at, hold_keys, pinch_for, walking_keys }

const by_the_far_wall = Stretch.home.point(2250.0)

test "a bolt that's let go against the far wall falls at its foot, and the fingers stay near" {
  var game = holding(:small, by_the_far_wall)
  for now in 0..320 { game.advance(chord_at(now, "_FASD _F", 100)) }
  for _ in 0..240 {
    hold_keys(edit game, "-", 1)
    hand = game.crawler.hand
    expect hand.digits.all(digit => (digit.tip - hand.palm.position).length() < span)
  }

  expect game.crawler.bolts[0].position.y.is_near(by_the_far_wall.y - Kind.small.radius, 0.5)
}

test "wherever a bolt is carried and let go, neither it nor a fingertip leaps from the hand" (
  kind: Kind,
  moves: [(Fingers, u8); 8],
  next: Fingers,
) {
  // These are just short of each ledge, the slots, the top of a slide and the far wall.
  at = each(
    Stretch.crates.point(320.0),
    Stretch.crates.point(620.0),
    Stretch.crates.point(920.0),
    Stretch.spill.point(300.0),
    Stretch.crates.point(1200.0),
    by_the_far_wall,
  )

  var game = holding(kind, at)
  for turn, (legs, ticks) in moves {
    down = walking_keys(legs, turn, pinch: pinch_for(kind))
    for now in 0..100 - Int(ticks) / 4 {
      game.advance(down)
      if now % 8 != 0 { continue }
      var after = copy game.crawler
      for _ in 0..3 {
        after.advance(Fingers { ..next, thumb: false }, factory.floor, factory.chutes)
        points = after.hand.digits.map(digit => digit.tip) + [after.bolts[Int(kind)].position]
        expect points.all(point => (point - after.hand.palm.position).length() < span)
      }
    }
  }
}
