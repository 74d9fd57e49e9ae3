import ./ground { Run, Surface }
import ./palm { ticks_a_second }
import ./player { chord, chord_at }

// Level steel, with these runs starting 200 ahead of the hand.
fn floor_with(runs: [Run]) -> Ground {
  Ground.traced(xy(-3000.0, 0.0), [Run { across: 3200.0 }] + runs + [Run { across: 5000.0 }])
}

fn floor_of(surface: Surface) -> Ground {
  Ground.traced(xy(-3000.0, 0.0), [Run { across: 9000.0, surface }])
}

// How far the hand gets in five seconds.
fn distance(ground: Ground, pattern: Str, ticks_each: Int = 60) -> F64 {
  var hand = Hand(xy(0.0, 0.0))
  for now in 0..5 * ticks_a_second {
    hand.advance(chord_at(now, pattern, ticks_each), Fingers {}, ground)
  }

  hand.palm.position.x
}

test "a hand that's left alone stays where it is" {
  expect distance(floor_of(:steel), "-").abs() < 0.5
}

test "each finger drags the hand forward, and the thumb pushes it back" {
  expect distance(floor_of(:steel), each("A -", "S -", "D -", "F -")) > 200.0
  expect distance(floor_of(:steel), "_ -", 80) < -200.0
}

test "holding keys down is worth just one pull" {
  expect 50.0 < distance(floor_of(:steel), "ASDF") < 120.0
}

test "fewer legs are slower" {
  steel = floor_of(:steel)
  expect distance(steel, "F -") < distance(steel, "D F") < distance(steel, "AS DF")
}

test "a belt carries an idle hand away, and two fingers in turn can beat it" {
  expect distance(floor_of(:belt), "-") < -500.0
  expect distance(floor_of(:belt), "F -") < 0.0
  expect distance(floor_of(:belt), "D F") > 300.0
}

test "a ledge stops a patter, but not a heave" {
  ledge = floor_with([Run { rise: 50.0 }])
  expect distance(ledge, "D F") < 200.0
  expect distance(ledge, each("ASDF -", "AS DF"), 100) > 500.0
}

test "with nothing to grip, the fingers get almost nowhere" {
  expect distance(floor_of(:oil), each("F -", "AS DF", "_ -")).abs() < 100.0
}

test "while the palm slides, a finger that's on a bolt changes nothing, whatever its key does" (
  chords: List<Fingers>,
) {
  all_five = Fingers.of(Finger.all)
  var busy = Hand(xy(0.0, 0.0))
  busy.palm.velocity.x = 300.0
  var idle = copy busy
  for down in chords {
    for _ in 0..10 {
      busy.advance(down, all_five, floor_of(:steel))
      idle.advance(Fingers {}, all_five, floor_of(:steel))
    }
  }

  expect busy.palm == idle.palm
}

test "in the air, no keys change where the hand goes" (chords: List<Fingers>) {
  far_below = Ground.traced(xy(-3000.0, 9e6), [Run { across: 9000.0 }])
  var busy = Hand(xy(0.0, 0.0)), idle = Hand(xy(0.0, 0.0))
  for down in chords {
    for _ in 0..10 {
      busy.advance(down, Fingers {}, far_below)
      idle.advance(Fingers {}, Fingers {}, far_below)
    }
  }

  expect busy.palm == idle.palm
}

test "a thumb that's held down is dragged along, and not left behind" {
  var hand = Hand(xy(0.0, 0.0))
  for now in 0..1200 {
    hand.advance(chord_at(now, "_AD _SF", 120), Fingers {}, floor_of(:steel))
  }

  expect hand.palm.position.x > 200.0 and (hand.tip(:thumb) - hand.palm.position).length() < 150.0
}

test "just the fingers that are down curl" (down: Fingers) {
  var hand = Hand(xy(0.0, 0.0))
  for _ in 0..20 { hand.advance(down, Fingers {}, floor_of(:steel)) }
  expect hand.digits.filter(digit => digit.curl > 0.0).map(digit => digit.finger) == down.list()
}
